// The game that the browser keeps, which all its tabs play. A storage.slot wouldn't do, since one
// stops hearing other tabs once a save has failed.
import ./arrivals
import ./game { Game }
import ./ledger { Ledger }
import ./visit { Visit }
import ./wall { Wall }

pub const key = "search"

// The kept text, as this tab last read or wrote it.
var known_text = kept_text()
pub var has_save_failed = false

fn kept_text() -> Text { Storage.get(:local, key) else "" }

pub fn resume_or_start(shelves: Frozen<Wall>) -> Game {
  Game.from_text(shelves, @known_text)
    else :ordinary(arrivals.draw_visit(arrivals.draw_customer(), shelves))
}

// A day may begin when there's no room to save it. The browser then still has the game from before,
// which other tabs play on. Once a day has been saved, the known text is of that day until it ends.
fn is_never_saved_day(own: Game) -> Bool {
  own is :day(today) and not today.is_named_in(@known_text)
}

// This tab's game, once it has heard what other tabs have saved. Returns none if there's no news.
pub fn merge_news(own: Game, shelves: Frozen<Wall>) -> Game? {
  // Whether the day has been saved goes by what was kept before the news.
  spec earlier_text = old @known_text
  claim before Game.merged_with(merging, _, is_never_saved) {
    identical(merging, own)
      and is_never_saved == (own is :day(today) and not today.is_named_in(earlier_text))
  }

  text = kept_text()
  if text == @known_text { return none }
  is_never_saved = is_never_saved_day(own)
  @known_text = text
  own.merged_with(resume_or_start(shelves), is_never_saved)
}

// The ordinary search that went on in other tabs during a day that was never saved, if there is
// one. A search that's in the book only looks to be under way, because its sale wasn't saved.
pub fn search_to_rejoin(shelves: Frozen<Wall>, book: Ledger) -> Game? {
  visit = try Visit.from_text(shelves, @known_text)
  if visit.search.is_under_way() and not book.has_sale(visit.id) { :ordinary(visit) } else { none }
}

// If the browser won't keep it, the game goes on in this tab alone.
pub fn save(own: Game) {
  @has_save_failed = false
  if own.is_kept_in(@known_text) { return }
  text = own.to_text()
  if Storage.set(:local, key, text) { @known_text = text } else { @has_save_failed = true }
}
