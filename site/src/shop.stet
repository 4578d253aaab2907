// The state of the shop: its wall, and the customer who's being served.
import page
import storage
import ./customer { Customer }
import ./kind
import ./ledger { Ledger }
import ./lighting { Look }
import ./search { Answer, Search }
import ./shoe { Trait }
import ./slot { Slot, slot_count }
import ./visit { Visit }
import ./wall { Wall }

const visit_key = "search"

pub var shelves = Frozen.of(Wall(wall.shop_seed))

// Every tab plays the visit that the browser keeps. This is its text as this tab last read or wrote
// it. A storage.slot wouldn't do, since one stops hearing other tabs once a save has failed.
var known_text = kept_text()
var current = visit_in(@known_text)
live other_tabs = storage.watch(visit_key, on.outside_change: catch_up())

pub live visitor = @current.visitor
pub live hunt = @current.hunt

// The visitor's answer to the latest offer.
pub var answer: Answer? = latest_answer()

pub var is_dimming = true

// The trait that the wall is showing a map of.
pub var trend: Trait? = none

live saved_book = storage.slot("ledger", Ledger {})
pub live book = @saved_book.value

pub live signs = kind.signs(@shelves)
pub live is_sold = @hunt.sold is not none

live fits = @hunt.candidates()
pub live candidates = List<Slot>.filled_by(slot_count, place => place).filter(place => @fits[place])
pub live looks = List.filled_by(slot_count, place => look_of(place))

fn look_of(place: Slot) -> Look {
  Look {
    is_lit: @fits[place] or not @is_dimming,
    trend: @trend.map(which => @shelves.at(place).level(which)),
  }
}

pub fn toggle_trend(which: Trait) {
  @trend = if @trend == which { none } else { which }
}

pub fn set_dimming(is_on: Bool) { @is_dimming = is_on }

// Returns false, and offers nothing, if the customer has only just come in.
pub fn offer(place: Slot) -> Bool {
  if greet.running or not catch_up() { return false }
  @answer = @current.hunt.offer(place)
  keep_visit()
  if @answer == :bought { record_sale(place) }
  true
}

fn record_sale(place: Slot) {
  (id, pair, offers) = (@current.id, @shelves.at(place), @hunt.offer_count())
  @saved_book.change(it => it.record_once(id, pair, offers))
}

// Each customer's wish is drawn afresh, from every place on the wall. A claim in app.stet keeps any
// other code from starting a search, except to resume one that was kept.
pub fn start_search(take stocked: Frozen<Wall>) -> Search {
  claim before Search.new(searched, wanted) {
    identical(searched, stocked) and last Random.below(slot_count) returned wanted
  }

  claim last Search.new returned made and identical(made, result)

  Search(stocked, Random.below(slot_count))
}

fn welcome(who: Customer) -> Visit {
  Visit { visitor: who, hunt: start_search(@shelves), id: page.uuid() }
}

pub fn serve_next() {
  if not @is_sold { return }
  if catch_up() {
    @current = welcome(@visitor.next())
    @answer = none
    keep_visit()
  }

  Window.focus("wall")
  greet()
}

// Nothing is offered while this runs, or a second Enter on the last button would waste an offer.
action greet() {
  restart if running

  await sleep(400ms)
}

fn kept_text() -> Text { Storage.get(:local, visit_key) else "" }

fn visit_in(text: Str) -> Visit {
  Visit.from_text(@shelves, text) else welcome(Customer.all[Random.below(Customer.all.size)])
}

fn latest_answer() -> Answer? { @hunt.latest_offer().map(((_, said)) => said) }

// Takes in what other tabs have done, and returns whether it's still the same visit. A tab can miss
// their news, so it also calls this before each change of its own.
fn catch_up() -> ignorable Bool {
  (text, id) = (kept_text(), @current.id)
  if text == @known_text { return true }
  @known_text = text
  kept = visit_in(text)
  @current = if kept.id == id { Visit { ..kept, hunt: @hunt.merged_with(kept.hunt) } } else { kept }
  @answer = latest_answer()
  keep_visit()
  @current.id == id
}

// If the browser won't keep it, the visit goes on in this tab alone.
fn keep_visit() {
  if @current.is_kept_in(@known_text) { return }
  text = @current.to_text()
  if Storage.set(:local, visit_key, text) { @known_text = text }
}

task keep_first_visit {
  catch_up()
  keep_visit()
}
