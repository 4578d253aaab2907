// One customer's turn in a day: a search that costs patience, with a lamp that has to be paid for.
import json { Json }
import ./customer { Customer }
import ./search { Answer, Search }
import ./slot { Slot }
import ./wall { Wall }

const base_pay = 10
const pay_per_point = 5

// `lightings` is how often the lamp has been lit.
pub type Turn {
  pub readonly customer: Customer,
  pub readonly search: Search,
  lightings: Size,
  pub readonly is_lamp_lit: Bool,
}
  claim @search.remembered == @customer.remembers()
  claim is_possible(@customer, @search, @lightings, @is_lamp_lit)

// Patience is never overspent. Only an offer puts the lamp out, so it's lit at most once for each,
// and a lit lamp has left a point for the next.
fn is_possible(customer: Customer, search: Search, lightings: Size, is_lamp_lit: Bool) -> Bool {
  (offers, patience) = (search.offer_count(), customer.patience())
  if is_lamp_lit {
    search.sold is none and 1 <= lightings <= offers + 1 and offers + lightings < patience
  } else {
    lightings <= offers and offers + lightings <= patience
  }
}

pub fn Turn.new(customer: Customer, search: Search) -> Turn {
  require search.offer_count() == 0
  claim result.customer == customer and result.spent() == 0 and not result.is_lamp_lit

  Turn {
    customer,
    search: search.remembering(customer.remembers()),
    lightings: 0,
    is_lamp_lit: false,
  }
}

pub fn Turn.spent(self) -> Int { @search.offer_count() + @lightings }

pub fn Turn.points_left(self) -> Int {
  claim 0 <= result <= @customer.patience()
  claim result + @spent() == @customer.patience()

  @customer.patience() - @spent()
}

pub fn Turn.is_sold(self) -> Bool { @search.sold is not none }
pub fn Turn.has_left(self) -> Bool { not @is_sold() and @points_left() == 0 }
pub fn Turn.is_over(self) -> Bool { @is_sold() or @has_left() }

// The pair that a customer who has left was after.
pub fn Turn.missed_pair(self) -> Slot? {
  claim (result is not none) == (@search.sold is none and @points_left() == 0)

  if @has_left() { @search.wish() } else { none }
}

pub fn Turn.pay(self) -> Int {
  claim result == (if @search.sold is none { 0 } else { 10 + 5 * @points_left() })

  // Nobody takes a pair for nothing, or pays more than a sale at the first offer would earn.
  claim if @search.sold is not none { 10 <= result <= 80 }

  if @is_sold() { base_pay + pay_per_point * @points_left() } else { 0 }
}

// Returns none if the customer has left.
pub fn Turn.offer(edit self, place: Slot) -> Answer? {
  claim (result is none) == (old @search.sold is none and old @points_left() == 0)
  claim if result is some(:bought | :refused(_)) {
    @spent() == old @spent() + 1 and not @is_lamp_lit and @customer == old @customer
  } else {
    identical(self, old self)
  }

  claim if old @is_over() { identical(self, old self) }

  if @has_left() { return none }
  answer = @search.offer(place)
  if answer is :bought | :refused(_) { @is_lamp_lit = false }
  answer
}

pub fn Turn.can_light_lamp(self) -> Bool {
  not @is_lamp_lit and not @is_sold() and @points_left() > 1
}

pub fn Turn.light_lamp(edit self) {
  claim identical(@search, old @search) and @customer == old @customer
  claim if old @is_lamp_lit or old @search.sold is not none or old @points_left() <= 1 {
    identical(self, old self)
  } else {
    @is_lamp_lit and @spent() == old @spent() + 1
  }

  // The lamp never drives a customer away.
  claim @has_left() == old @has_left()

  if not @can_light_lamp() { return }
  @lightings += 1
  @is_lamp_lit = true
}

// Whether the wall may mark the pairs that fit.
pub fn Turn.shows_fits(self) -> Bool {
  claim if @search.sold is none { result == @is_lamp_lit }

  @is_lamp_lit or @is_sold()
}

// This turn, once it has heard how another tab left it. The copy that has spent more goes on with
// the moves that it missed, for as long as there's patience. A sale is already in the book, so it
// always stands.
pub fn Turn.merged_with(self, other: Turn) -> Turn {
  require @customer == other.customer and @search.has_same_wish(other.search)
  claim result.customer == @customer and result.search.has_same_wish(@search)
  claim result.is_sold() == (@is_sold() or other.is_sold())

  // Neither tab gets patience back, and nothing is charged that neither of them spent.
  claim max(@spent(), other.spent()) <= result.spent() <= @spent() + other.spent()
  claim if identical(self, other) { identical(result, other) }

  is_ahead = (@spent(), @is_sold()) > (other.spent(), other.is_sold())
  if is_ahead { @with_moves_of(other) } else { other.with_moves_of(self) }
}

fn Turn.with_moves_of(self, behind: Turn) -> Turn {
  require @search.has_same_wish(behind.search)

  if @is_sold() { return self }
  if behind.search.sold is some(place) {
    var search = copy @search
    if @has_left() { search.drop_latest_refusal() }
    _ = search.offer(place)
    return Turn { ..self, search, is_lamp_lit: false }
  }

  var merged = self
  for refusal in behind.search.refusals { _ = merged.offer(refusal.place) }
  if behind.lightings > @lightings { merged.light_lamp() }
  merged
}

// What has to be kept of a turn. The customer follows from its position in the day.
pub type Notes { search: search.Notes, lightings: Size, is_lamp_lit: Bool }

// Players' saved days have the search under this name.
pub Notes is Json { search as "hunt" }

pub fn Turn.notes(self) -> Notes {
  Notes { search: @search.notes(), lightings: @lightings, is_lamp_lit: @is_lamp_lit }
}

// Returns none if no turn of this customer's could have left these notes.
pub fn Turn.resume(take shelves: Frozen<Wall>, customer: Customer, notes: Notes) -> Turn? {
  claim if result is some(resumed) { resumed.customer == customer and resumed.notes() == notes }

  Notes { lightings, is_lamp_lit, .. } = notes
  search = (try Search.resume(shelves, notes.search)).remembering(customer.remembers())
  if not is_possible(customer, search, lightings, is_lamp_lit) { return none }
  Turn { customer, search, lightings, is_lamp_lit }
}

pub proof fn resumes_as_it_was(served: Turn) {
  claim Turn.resume(served.search.wall, served.customer, served.notes()) == served

  search.resumes_as_it_was(served.search)
}
