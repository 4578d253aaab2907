// The sales book that the browser keeps, for all its tabs.
import storage
import ./ledger { Ledger }
import ./shoe { Shoe }

live saved = storage.slot("ledger", Ledger {}, shows_notice: false)
pub live book = @saved.value
pub live has_save_failed = @saved.has_failed

pub fn record(visit_id: Str, pair: Shoe, offers: Int) {
  @saved.change(it => it.record_once(visit_id, pair, offers))
}

// A slot holds on to the sales that it couldn't save, and saves them with its next change, even an
// empty one. `set` wouldn't do, since it would erase any that another tab has recorded.
pub fn retry_save() {
  if @has_save_failed {
    @saved.change(_ => {})
  }
}
