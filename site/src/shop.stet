// The shop's wall, the customer who's being served, and the moves that the player can make.
import page
import ./arrivals
import ./best_day
import ./day { Day }
import ./game { Game }
import ./kind
import ./sales_book
import ./saved_game
import ./search { Answer }
import ./slot { Slot }
import ./wall { Wall }

pub var shelves = Frozen.of(Wall(wall.shop_seed))
pub live signs = kind.signs(@shelves)

var current = saved_game.resume_or_start(@shelves)

pub live customer = @current.customer()
pub live search = @current.search()
pub live today: Day? = if @current is :day(working) { working } else { none }
pub live is_closed = @today is some(working) and working.is_closed
pub live is_last_customer = @today is some(working) and working.is_on_last_turn()
pub live can_start_day = @current.can_start_day()
pub live shows_fits = @current.shows_fits()

pub live missed_pair: Slot? = if @today is some(working) {
  working.current().missed_pair()
} else {
  none
}

pub live is_over = @search.sold is not none or @missed_pair is not none

pub live gaps: List<Slot> = if @today is some(working) { working.gaps() } else { [] }

// The customer's answer to the latest offer.
pub var answer: Answer? = latest_answer()

fn latest_answer() -> Answer? { @search.latest_offer().map(((_, said)) => said) }

// Takes in what other tabs have done, and returns whether it's still the same visit. A tab can miss
// their news, so each move begins with this.
pub fn catch_up() -> ignorable Bool {
  id = @current.visit_id()
  @current = saved_game.merge_news(@current, @shelves) else return true
  @answer = latest_answer()
  save_progress()
  @current.visit_id() == id
}

// Each move calls this once it has changed the game.
pub fn save_progress() {
  best_day.update(@current)
  saved_game.save(@current)
}

// Returns false, and offers nothing, if the place is empty, or the customer has only just come in
// or has gone.
pub fn offer(place: Slot) -> Bool {
  if greet.running or not catch_up() { return false }
  @answer = @current.offer(place) else return false
  save_progress()
  if @answer == :bought {
    sales_book.record(@current.visit_id(), @shelves.at(place), @search.offer_count())
  }

  true
}

pub fn light_lamp() {
  if not catch_up() { return }
  if edit @current is :day(working) { working.light_lamp() }
  save_progress()
}

pub fn serve_next() {
  if not @is_over { return }
  if catch_up() {
    if edit @current is :day(working) { working.serve_next() } else { @current = next_visit() }
  }

  show_in()
}

pub fn start_day() {
  catch_up()
  if not @can_start_day { return }
  @current = :day(arrivals.draw_day(page.uuid(), @shelves))
  show_in()
}

// `id` is the day that the player was asked about.
pub fn close_early(id: Str) {
  catch_up()
  if edit @current is :day(working) and working.id == id { working.close() }
  save_progress()
}

pub fn leave_summary() {
  catch_up()
  if not @is_closed { return }
  @current = saved_game.search_to_rejoin(@shelves, sales_book.book) else next_visit()
  show_in()
}

fn next_visit() -> Game { :ordinary(arrivals.draw_visit(@customer.next(), @shelves)) }

fn show_in() {
  @answer = latest_answer()
  save_progress()
  Window.focus("wall")
  greet()
}

// Nothing is offered while this runs, or a second Enter on the last button would waste an offer.
action greet() {
  restart if running

  await sleep(400ms)
}
