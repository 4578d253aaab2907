// The state of the shop: its wall, and the customer who's being served.
import storage
import ./customer { Customer }
import ./kind
import ./ledger { Ledger }
import ./lighting { Look }
import ./search { Answer, Search }
import ./shoe { Trait }
import ./slot { Slot, slot_count }
import ./wall { Wall }

pub var shelves = Frozen.of(Wall(wall.shop_seed))
pub var visitor = Customer.all[Random.below(Customer.all.size)]
pub var hunt = start_search(@shelves)

// The visitor's answer to the latest offer.
pub var answer: Answer? = none

pub var is_dimming = true

// The trait that the wall is showing a map of.
pub var trend: Trait? = none

live saved_book = storage.slot("ledger", Ledger {})
pub live book = @saved_book.value

pub live signs = kind.signs(@shelves)
pub live is_sold = @hunt.sold is not none

live fits = @hunt.candidates()
pub live candidates = List<Slot>.filled_by(slot_count, place => place).filter(place => @fits[place])
pub live looks = List.filled_by(slot_count, place => look_of(place))

fn look_of(place: Slot) -> Look {
  Look {
    is_lit: @fits[place] or not @is_dimming,
    trend: @trend.map(which => @shelves.at(place).level(which)),
  }
}

pub fn toggle_trend(which: Trait) {
  @trend = if @trend == which { none } else { which }
}

pub fn set_dimming(is_on: Bool) { @is_dimming = is_on }

pub fn offer(place: Slot) {
  if greet.running { return }
  @answer = @hunt.offer(place)
  if @answer != :bought { return }
  (pair, offers) = (@shelves.at(place), @hunt.offer_count())
  @saved_book.change(it => it.record(pair, offers))
}

// Each customer's wish is drawn afresh, from every place on the wall. A claim in app.stet keeps any
// other code from starting a search.
pub fn start_search(take stocked: Frozen<Wall>) -> Search {
  claim before Search.new(searched, wanted) {
    identical(searched, stocked) and last Random.below(slot_count) returned wanted
  }

  claim last Search.new returned made and identical(made, result)

  Search(stocked, Random.below(slot_count))
}

pub fn serve_next() {
  if not @is_sold { return }
  @visitor = @visitor.next()
  @hunt = start_search(@shelves)
  @answer = none
  Window.focus("wall")
  greet()
}

// Nothing is offered while this runs, or a second Enter on the last button would waste an offer.
action greet() {
  restart if running

  await sleep(400ms)
}
