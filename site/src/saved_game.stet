// The game that the browser keeps, which all its tabs play. A storage.slot wouldn't do, since one
// stops hearing other tabs once a save has failed.
import ./arrivals
import ./game { Game }
import ./wall { Wall }

pub const key = "search"

// The kept text, as this tab last read or wrote it.
var known_text = kept_text()
pub var has_save_failed = false

fn kept_text() -> Text { Storage.get(:local, key) else "" }

// Returns none if nothing is kept, or it can't be a real game.
pub fn last_known(shelves: Frozen<Wall>) -> Game? { Game.from_text(shelves, @known_text) }

pub fn resume_or_start(shelves: Frozen<Wall>) -> Game {
  last_known(shelves) else :ordinary(arrivals.draw_visit(arrivals.draw_customer(), shelves))
}

// This tab's game, once it has heard what other tabs have saved. Returns none if there's no news.
pub fn merge_news(own: Game, shelves: Frozen<Wall>) -> Game? {
  text = kept_text()
  if text == @known_text { return none }
  earlier_text = replace(edit @known_text, text)
  own.merged_with(resume_or_start(shelves), earlier_text)
}

// If the browser won't keep it, the game goes on in this tab alone.
pub fn save(own: Game) {
  @has_save_failed = false
  if own.is_kept_in(@known_text) { return }
  text = own.to_text()
  if Storage.set(:local, key, text) { @known_text = text } else { @has_save_failed = true }
}
