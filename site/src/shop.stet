// The state of the shop: its wall, and the customer who's being served.
import page
import storage
import ./arrivals
import ./customer { Customer }
import ./day { Day }
import ./dimming
import ./game { Game }
import ./kind
import ./ledger { Ledger }
import ./search { Answer }
import ./slot { Slot }
import ./wall { Wall }

const game_key = "search"
const best_day_key = "best_day"

pub var shelves = Frozen.of(Wall(wall.shop_seed))

// Every tab plays the game that the browser keeps. This is its text as this tab last read or wrote
// it. A storage.slot wouldn't do, since one stops hearing other tabs once a save has failed.
var known_text = kept_text()
var current = game_in(@known_text)
live other_tabs = storage.watch(game_key, on.outside_change: catch_up())

pub live customer = @current.customer()
pub live search = @current.search()
pub live today: Day? = if @current is :day(working) { working } else { none }
pub live is_closed = @today is some(working) and working.is_closed
pub live is_last_customer = @today is some(working) and working.is_on_last_turn()
pub live can_start_day = @current.can_start_day()
pub live shows_fits = @current.shows_fits()

// The customer's answer to the latest offer.
pub var answer: Answer? = latest_answer()

live saved_book = storage.slot("ledger", Ledger {}, shows_notice: false)
pub live book = @saved_book.value

// Only a summary shows this, and it's read again whenever the game is kept.
pub var best_takings = 0

var has_save_failed = false
pub live is_unsaved = @has_save_failed or @saved_book.has_failed or dimming.has_save_failed

pub live signs = kind.signs(@shelves)

pub live missed_pair: Slot? = if @today is some(working) {
  working.current().missed_pair()
} else {
  none
}

pub live is_over = @search.sold is not none or @missed_pair is not none

pub live gaps: List<Slot> = if @today is some(working) { working.gaps() } else { [] }

// Returns false, and offers nothing, if the place is empty, or the customer has only just come in
// or has gone.
pub fn offer(place: Slot) -> Bool {
  if greet.running or not catch_up() { return false }
  @answer = @current.offer(place) else return false
  keep_game()
  if @answer == :bought { record_sale(place) }
  true
}

fn record_sale(place: Slot) {
  (id, pair, offers) = (@current.visit_id(), @shelves.at(place), @search.offer_count())
  @saved_book.change(it => it.record_once(id, pair, offers))
}

pub fn light_lamp() {
  if not catch_up() { return }
  if edit @current is :day(working) { working.light_lamp() }
  keep_game()
}

pub fn serve_next() {
  if not @is_over { return }
  if catch_up() {
    if edit @current is :day(working) {
      working.serve_next()
    } else {
      @current = welcome(@customer.next())
    }
  }

  show_in()
}

pub fn start_day() {
  catch_up()
  if not @can_start_day { return }
  @current = :day(arrivals.draw_day(page.uuid(), @shelves))
  show_in()
}

// `id` is the day that the player was asked about.
pub fn close_early(id: Str) {
  catch_up()
  if edit @current is :day(working) and working.id == id { working.close() }
  keep_game()
}

pub fn leave_summary() {
  catch_up()
  if not @is_closed { return }
  @current = search_elsewhere() else welcome(@customer.next())
  show_in()
}

// If the day was never saved, another tab may have an ordinary search under way. One that's in the
// book only looks so, because its sale wasn't saved.
fn search_elsewhere() -> Game? {
  kept = try Game.from_text(@shelves, @known_text)
  is_under_way = kept is :ordinary(_) and not kept.can_start_day()
  if is_under_way and not @book.has_sale(kept.visit_id()) { kept } else { none }
}

fn welcome(who: Customer) -> Game { :ordinary(arrivals.draw_visit(who, @shelves)) }

fn show_in() {
  @answer = latest_answer()
  keep_game()
  Window.focus("wall")
  greet()
}

// Nothing is offered while this runs, or a second Enter on the last button would waste an offer.
action greet() {
  restart if running

  await sleep(400ms)
}

fn kept_text() -> Text { Storage.get(:local, game_key) else "" }

fn game_in(text: Str) -> Game {
  Game.from_text(@shelves, text) else welcome(arrivals.draw_customer())
}

fn latest_answer() -> Answer? { @search.latest_offer().map(((_, said)) => said) }

// Takes in what other tabs have done, and returns whether it's still the same visit. A tab can miss
// their news, so it also calls this before each change of its own.
fn catch_up() -> ignorable Bool {
  (text, id) = (kept_text(), @current.visit_id())
  if text == @known_text { return true }
  @current = @current.merged_with(game_in(text), @known_text)
  @known_text = text
  @answer = latest_answer()
  keep_game()
  @current.visit_id() == id
}

// If the browser won't keep it, the game goes on in this tab alone.
fn keep_game() {
  @has_save_failed = false
  keep_best_day()
  if @current.is_kept_in(@known_text) { return }
  text = @current.to_text()
  if Storage.set(:local, game_key, text) { @known_text = text } else { @has_save_failed = true }
}

fn keep_best_day() {
  kept = Storage.get(:local, best_day_key)?.to_int() else 0
  takings = if @today is some(working) and working.is_closed { working.takings() } else { 0 }
  @best_takings = max(@best_takings, max(kept, takings))
  if @best_takings > kept and not Storage.set(:local, best_day_key, "{@best_takings}") {
    @has_save_failed = true
  }
}

task keep_first_game {
  catch_up()
  keep_game()
}

// The counter's warning goes soon after there's room again, even if nothing is played.
task keep_trying {
  run while @is_unsaved

  loop {
    await sleep(2s)
    catch_up()
    keep_game()
    if @saved_book.has_failed {
      @saved_book.change(_ => {})
    }

    dimming.retry_save()
  }
}
