// The most that a day has taken, which the browser keeps.
import ./game { Game }

const key = "best_day"

// Only a summary shows this, so it's enough that `update` reads it again.
pub var takings = 0
pub var has_save_failed = false

// Counts the game if it's a day that has closed, and saves the best if the browser has a worse one.
pub fn update(playing: Game) {
  kept = Storage.get(:local, key)?.to_int() else 0
  latest = if playing is :day(today) and today.is_closed { today.takings() } else { 0 }
  @takings = max(@takings, max(kept, latest))
  @has_save_failed = @takings > kept and not Storage.set(:local, key, "{@takings}")
}
