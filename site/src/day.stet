// A day in the shop, in which each of the six customers has a turn.
import fields
import json { Json }
import ./customer { Customer }
import ./search { Answer, Search }
import ./slot { Slot }
import ./turn { Turn }
import ./wall { Wall }

pub const turn_count = 6

type Position = Int where 0 <= it < turn_count

// Every wish is drawn as the day starts, so tabs can't disagree on what the next customer wants.
// `serving` is the position of the latest customer to have come in.
pub type Day {
  pub readonly id: Text,
  pub readonly turns: List<Turn>,
  pub readonly serving: Position,
  pub readonly is_closed: Bool,
}
  claim is_in_order(@turns, @serving)
  claim every method { only_goes_on(old self, self) }

// Each customer comes once, and not before the one ahead has bought or left.
fn is_in_order(turns: [Turn], serving: Position) -> Bool {
  turns.size == turn_count and every i in 0..turn_count {
    turns[i].customer == Customer.all[i]
      and (i >= serving or turns[i].is_over())
      and (i <= serving or turns[i].spent() == 0)
  }
}

// No patience comes back, no wish changes, and nothing changes for a customer who has paid or left,
// or after closing.
spec fn only_goes_on(before: Day, after: Day) -> Bool {
  (not before.is_closed or identical(after, before)) and every i in 0..turn_count {
    after.turns[i].spent() >= before.turns[i].spent()
      and after.turns[i].search.has_same_wish(before.turns[i].search)
      and (not before.turns[i].is_over() or identical(after.turns[i], before.turns[i]))
  }
}

pub spec fn Day.has_distinct_wishes(self) -> Bool {
  every i in 0..turn_count {
    every earlier in 0..i { not @turns[earlier].search.has_same_wish(@turns[i].search) }
  }
}

// A pair can only be sold once in a day, so no two customers of a new day want the same one.
pub fn Day.new(id: Str, searches: [Search]) -> Day {
  require searches.size == turn_count and searches.all(search => search.offer_count() == 0)
  proved require every i in 0..turn_count {
    every earlier in 0..i { not searches[earlier].has_same_wish(searches[i]) }
  }

  claim result.has_distinct_wishes()

  turns = List.filled_by(turn_count, i => Turn(Customer.all[i], searches[i]))
  Day { id, turns, serving: 0, is_closed: false }
}

pub fn Day.current(self) -> read Turn { @turns[@serving] }

pub fn Day.is_on_last_turn(self) -> Bool { @serving == turn_count - 1 }

pub spec fn Day.was_sold_earlier(self, place: Slot) -> Bool {
  not @is_closed and any i in 0..@serving { @turns[i].search.sold == place }
}

// The places whose pairs have gone home with earlier customers. A day that was drawn before there
// were gaps may have one wish twice. The wanted pair is always in stock, so its twin stands in.
pub fn Day.gaps(self) -> List<Slot> {
  claim every place: Slot {
    result.has(place) == (@was_sold_earlier(place) and place != @current().search.wish())
  }

  claim if @has_distinct_wishes() {
    every place: Slot { result.has(place) == @was_sold_earlier(place) }
  }

  // Nobody is sent looking for a pair that isn't there.
  claim not result.has(@current().search.wish())

  if @is_closed { return [] }
  @turns[..@serving]
    .filter(earlier => not earlier.search.has_same_wish(@current().search))
    .filter_map(earlier => earlier.search.sold)
}

// Returns none unless the place is empty.
pub fn Day.buyer_of(self, place: Slot) -> Customer? {
  claim (result is not none) == @gaps().has(place)
  claim if result is some(buyer) {
    any i in 0..@serving {
      @turns[i].customer == buyer and @turns[i].search.sold == place
    }
  }

  if not @gaps().has(place) { return none }
  @turns[..@serving].last_where(earlier => earlier.search.sold == place)?.customer
}

// Returns none if the place is empty, the customer has left or the shop has closed.
pub fn Day.offer(edit self, place: Slot) -> Answer? {
  // The takings change only at a sale, and then by that sale's pay.
  claim @takings()
    == old @takings()
      + (if result is some(:bought) { 10 + 5 * @current().points_left() } else { 0 })

  claim @is_closed == old @is_closed

  // An empty place costs no point, draws no remark and leaves the lamp alone.
  claim if old @gaps().has(place) { result is none and identical(self, old self) }

  // While the customer is there, any other place gets an answer, and the wanted pair is bought.
  claim if not old @is_closed and not old @current().is_over() {
    (result is none) == old @gaps().has(place)
      and (result is some(:bought)) == (place == old @current().search.wish())
  }

  if @is_closed or @gaps().has(place) { return none }
  @turns[@serving].offer(place)
}

pub fn Day.light_lamp(edit self) {
  claim @takings() == old @takings() and @is_closed == old @is_closed

  if not @is_closed { @turns[@serving].light_lamp() }
}

// After the last customer, this closes the shop.
pub fn Day.serve_next(edit self) {
  claim identical(@turns, old @turns)
  claim @is_closed == (old @is_closed or @turns.all(served => served.is_over()))

  if @is_closed or not @current().is_over() { return }
  if @is_on_last_turn() { @is_closed = true } else { @serving += 1 }
}

pub fn Day.close(edit self) {
  claim @is_closed and identical(@turns, old @turns)

  @is_closed = true
}

pub fn Day.takings(self) -> Int { @turns.sum(served => served.pay()) }

pub type Outcome = sold | left | unfinished

pub data Line { customer: Customer, wanted: Slot, outcome: Outcome, spent: Int, pay: Int }
pub Line is fields.Fields

// This gives the wanted pairs away, so it's empty until the shop has closed.
pub fn Day.summary(self) -> List<Line> {
  claim if not @is_closed { result.is_empty() }
  claim if @is_closed {
    result.map(line => line.customer) == Customer.all and result.sum(line => line.pay) == @takings()
  }

  claim every line in result { (line.pay > 0) == (line.outcome == :sold) }

  if not @is_closed { return [] }
  @turns.map(served => Line {
    customer: served.customer,
    wanted: served.search.wish(),
    outcome: if served.is_sold() { :sold } else if served.has_left() { :left } else { :unfinished },
    spent: served.spent(),
    pay: served.pay(),
  })
}

fn Day.is_same_as(self, other: Day) -> Bool {
  @id == other.id
    and every i in 0..turn_count { @turns[i].search.has_same_wish(other.turns[i].search) }
}

// This day, once it has heard how another tab left it. A different day takes its place.
pub fn Day.merged_with(self, other: Day) -> Day {
  claim if not @is_same_as(other) { identical(result, other) }
  claim if @is_same_as(other) {
    result.is_same_as(other)
      and result.serving == max(@serving, other.serving)
      and result.is_closed == (@is_closed or other.is_closed)
      and every i in 0..turn_count {
        result.turns[i].spent() >= max(@turns[i].spent(), other.turns[i].spent())
          and result.turns[i].is_sold() == (@turns[i].is_sold() or other.turns[i].is_sold())
      }
  }

  if not @is_same_as(other) { return other }
  Day {
    id: @id,
    turns: List.filled_by(turn_count, i => @turns[i].merged_with(other.turns[i])),
    serving: max(@serving, other.serving),
    is_closed: @is_closed or other.is_closed,
  }
}

// The pay and the takings aren't kept, since they follow from the turns.
data Kept { id: Text, turns: List<turn.Notes>, serving: Position, is_closed: Bool }
Kept is Json { is_saved = true }

fn Day.kept(self) -> Kept {
  Kept { id: @id, turns: @turns.map(it => it.notes()), serving: @serving, is_closed: @is_closed }
}

pub fn Day.to_text(self) -> Text { json.encode(@kept()) }

pub fn Day.is_kept_in(self, text: Str) -> Bool { json.try_decode<Kept>(text) == @kept() }

// Whether the text is of this day, at any point in it.
pub fn Day.is_named_in(self, text: Str) -> Bool { json.try_decode<Kept>(text)?.id == @id }

// Returns none if the text can't be read, or can't be a real day.
pub fn Day.from_text(shelves: Frozen<Wall>, text: Str) -> Day? {
  kept = try json.try_decode<Kept>(text)
  if kept.turns.size != turn_count { return none }
  var turns = List<Turn>()
  for i, notes in kept.turns { turns.push(try Turn.resume(shelves, Customer.all[i], notes)) }
  if not is_in_order(turns, kept.serving) { return none }
  Day { id: kept.id, turns, serving: kept.serving, is_closed: kept.is_closed }
}

// Any day comes back from its text as it was.
pub proof fn reads_back(shelves: Frozen<Wall>, written: Day) {
  require every served in written.turns { identical(served.search.wall, shelves) }
  claim Day.from_text(shelves, written.to_text()) == written

  prove json.try_decode<Kept>(written.to_text()) == written.kept()
  prove every i in 0..turn_count {
    Turn.resume(shelves, Customer.all[i], written.kept().turns[i]) == written.turns[i]
  } by {
    turn.resumes_as_it_was(written.turns[i])
  }
}
