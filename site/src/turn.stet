// One customer's turn in a day: a search that costs patience, with a lamp that has to be paid for.
import json { Json }
import ./customer { Customer }
import ./search { Answer, Search }
import ./slot { Slot }
import ./wall { Wall }

const base_pay = 10
const pay_per_point = 5

// `lightings` is how often the lamp has been lit.
pub type Turn {
  pub readonly visitor: Customer,
  pub readonly hunt: Search,
  lightings: Size,
  pub readonly is_lamp_lit: Bool,
}
  claim @hunt.remembered == customer.remembers(@visitor)
  claim is_possible(@visitor, @hunt, @lightings, @is_lamp_lit)

// Patience is never overspent. Only an offer puts the lamp out, so it's lit at most once for each,
// and a lit lamp has left a point for the next.
fn is_possible(visitor: Customer, hunt: Search, lightings: Size, is_lamp_lit: Bool) -> Bool {
  (offers, patience) = (hunt.offer_count(), customer.patience(visitor))
  if is_lamp_lit {
    hunt.sold is none and 1 <= lightings <= offers + 1 and offers + lightings < patience
  } else {
    lightings <= offers and offers + lightings <= patience
  }
}

pub fn Turn.new(visitor: Customer, hunt: Search) -> Turn {
  require hunt.offer_count() == 0
  claim result.visitor == visitor and result.spent() == 0 and not result.is_lamp_lit

  Turn {
    visitor,
    hunt: hunt.remembering(customer.remembers(visitor)),
    lightings: 0,
    is_lamp_lit: false,
  }
}

pub fn Turn.spent(self) -> Int { @hunt.offer_count() + @lightings }

pub fn Turn.points_left(self) -> Int {
  claim 0 <= result <= customer.patience(@visitor)
  claim result + @spent() == customer.patience(@visitor)

  customer.patience(@visitor) - @spent()
}

pub fn Turn.is_sold(self) -> Bool { @hunt.sold is not none }
pub fn Turn.has_left(self) -> Bool { not @is_sold() and @points_left() == 0 }
pub fn Turn.is_over(self) -> Bool { @is_sold() or @has_left() }

// The pair that a customer who has left was after.
pub fn Turn.missed_pair(self) -> Slot? {
  claim (result is not none) == (@hunt.sold is none and @points_left() == 0)

  if @has_left() { @hunt.wish() } else { none }
}

pub fn Turn.pay(self) -> Int {
  claim result == (if @hunt.sold is none { 0 } else { 10 + 5 * @points_left() })

  // Nobody takes a pair for nothing, or pays more than a sale at the first offer would earn.
  claim if @hunt.sold is not none { 10 <= result <= 80 }

  if @is_sold() { base_pay + pay_per_point * @points_left() } else { 0 }
}

// Returns none if the customer has left.
pub fn Turn.offer(edit self, place: Slot) -> Answer? {
  claim (result is none) == (old @hunt.sold is none and old @points_left() == 0)
  claim if result is some(:bought | :refused(_)) {
    @spent() == old @spent() + 1 and not @is_lamp_lit and @visitor == old @visitor
  } else {
    identical(self, old self)
  }

  claim if old @is_over() { identical(self, old self) }

  if @has_left() { return none }
  answer = @hunt.offer(place)
  if answer is :bought | :refused(_) { @is_lamp_lit = false }
  answer
}

pub fn Turn.can_light_lamp(self) -> Bool {
  not @is_lamp_lit and not @is_sold() and @points_left() > 1
}

pub fn Turn.light_lamp(edit self) {
  claim identical(@hunt, old @hunt) and @visitor == old @visitor
  claim if old @is_lamp_lit or old @hunt.sold is not none or old @points_left() <= 1 {
    identical(self, old self)
  } else {
    @is_lamp_lit and @spent() == old @spent() + 1
  }

  // The lamp never drives a customer away.
  claim @has_left() == old @has_left()

  if not @can_light_lamp() { return }
  @lightings += 1
  @is_lamp_lit = true
}

// Whether the wall may mark the pairs that fit.
pub fn Turn.shows_fits(self) -> Bool {
  claim if @hunt.sold is none { result == @is_lamp_lit }

  @is_lamp_lit or @is_sold()
}

// This turn, once it has heard how another tab left it. The copy that has spent more goes on with
// the moves that it missed, for as long as there's patience. A sale is already in the book, so it
// always stands.
pub fn Turn.merged_with(self, other: Turn) -> Turn {
  require @visitor == other.visitor and @hunt.has_same_wish(other.hunt)
  claim result.visitor == @visitor and result.hunt.has_same_wish(@hunt)
  claim result.is_sold() == (@is_sold() or other.is_sold())

  // Neither tab gets patience back, and nothing is charged that neither of them spent.
  claim max(@spent(), other.spent()) <= result.spent() <= @spent() + other.spent()
  claim if identical(self, other) { identical(result, other) }

  is_ahead = (@spent(), @is_sold()) > (other.spent(), other.is_sold())
  if is_ahead { @with_moves_of(other) } else { other.with_moves_of(self) }
}

fn Turn.with_moves_of(self, behind: Turn) -> Turn {
  require @hunt.has_same_wish(behind.hunt)

  if @is_sold() { return self }
  if behind.hunt.sold is some(place) {
    var hunt = copy @hunt
    if @has_left() { hunt.drop_latest_refusal() }
    _ = hunt.offer(place)
    return Turn { ..self, hunt, is_lamp_lit: false }
  }

  var merged = self
  for refusal in behind.hunt.refusals { _ = merged.offer(refusal.place) }
  if behind.lightings > @lightings { merged.light_lamp() }
  merged
}

// What has to be kept of a turn. The customer follows from its position in the day.
pub type Notes { hunt: search.Notes, lightings: Size, is_lamp_lit: Bool }
pub Notes is Json

pub fn Turn.notes(self) -> Notes {
  Notes { hunt: @hunt.notes(), lightings: @lightings, is_lamp_lit: @is_lamp_lit }
}

// Returns none if no turn of this customer's could have left these notes.
pub fn Turn.resume(take shelves: Frozen<Wall>, visitor: Customer, notes: Notes) -> Turn? {
  claim if result is some(resumed) { resumed.visitor == visitor and resumed.notes() == notes }

  Notes { lightings, is_lamp_lit, .. } = notes
  hunt = (try Search.resume(shelves, notes.hunt)).remembering(customer.remembers(visitor))
  if not is_possible(visitor, hunt, lightings, is_lamp_lit) { return none }
  Turn { visitor, hunt, lightings, is_lamp_lit }
}

pub proof fn resumes_as_it_was(served: Turn) {
  claim Turn.resume(served.hunt.wall, served.visitor, served.notes()) == served

  search.resumes_as_it_was(served.hunt)
}
