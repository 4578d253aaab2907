// The switch that dims the pairs that are ruled out. The browser keeps it, for all its tabs.
import storage

live saved = storage.slot("dimming", true, shows_notice: false)
pub live is_on = @saved.value
pub live has_save_failed = @saved.has_failed

pub fn set(is_on: Bool) { @saved.set(is_on) }

pub fn retry_save() {
  if @has_save_failed { set(@is_on) }
}
