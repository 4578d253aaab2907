// One customer's search for one pair.
import json { Json }
import ./memory { Memory }
import ./remark { Remark }
import ./shoe { Level, Trait }
import ./slot { Slot, slot_count }
import ./wall { Wall }

pub data Refusal { place: Slot, said: Remark }

// `wanted` only leaves this file by `wish` and in the notes that are kept.
pub type Search {
  pub readonly wall: Frozen<Wall>,
  wanted: Slot,
  pub readonly remembered: List<Trait>,
  pub readonly refusals: List<Refusal>,
  pub readonly sold: Slot?,
}
  // Whatever has been said so far is true of the wanted pair, and rules out the refused one.
  claim every refusal in @refusals {
    refusal.said.fits(@wall.at(@wanted)) and not refusal.said.fits(@wall.at(refusal.place))
  }
  claim @sold is none or @sold == @wanted
  // A remark that's repeated or listed later is still the one that its pair calls for.
  claim every refusal in @refusals {
    remark.remark_on(@wall.at(refusal.place), @wall.at(@wanted)) == refusal.said
  }
  // No pair counts against the clerk twice.
  claim @refusals.all_distinct(refusal => refusal.place)

// The customer's wish is a place on the wall, so it can't be for a pair that's out of stock.
pub fn Search.new(take shelves: Frozen<Wall>, wanted: Slot) -> Search {
  claim identical(result.wall, shelves) and result.wanted == wanted
  claim result.refusals.is_empty() and result.sold is none and result.offer_count() == 0
  claim result.remembered.is_empty()

  Search { wall: shelves, wanted, remembered: [], refusals: [], sold: none }
}

// The same search, by a customer who remembers these traits.
pub fn Search.remembering(self, traits: [Trait]) -> Search { Search { ..self, remembered: traits } }

pub fn Search.memories(self) -> List<Memory> {
  claim result.map(recalled => recalled.about) == @remembered
  claim every recalled in result { recalled.fits(@wall.at(@wanted)) }

  @remembered.map(which => memory.of(@wall.at(@wanted), which))
}

// A claim in app.stet says who may ask, so nothing that's drawn gives it away during the search.
pub fn Search.wish(self) -> Slot { @wanted }

pub type Answer = bought | refused(Remark) | seen_before(Remark) | already_served

// Showing a pair for a second time costs nothing, and nor does an offer after the sale.
pub fn Search.offer(edit self, place: Slot) -> Answer {
  claim @wanted == old @wanted and identical(@wall, old @wall) and @remembered == old @remembered
  claim (result == :already_served) == (old @sold is not none)
  claim (result == :bought) == (old @sold is none and place == @wanted)
  claim match result {
    :bought => @sold == place and @refusals == old @refusals
    :refused(said) => @sold is none
      and remark.remark_on(@wall.at(place), @wall.at(@wanted)) == said
      and @refusals == old @refusals + [Refusal { place, said }]
    :seen_before(said) => identical(self, old self) and @refusals.has(Refusal { place, said })
    :already_served => identical(self, old self)
  }

  claim @offer_count() == old @offer_count() + (if result is :bought | :refused(_) { 1 } else { 0 })

  if @sold is not none { return :already_served }
  if @refusals.first_where(refusal => refusal.place == place) is some(earlier) {
    return :seen_before(earlier.said)
  }

  said = remark.remark_on(@wall.at(place), @wall.at(@wanted)) else {
    @sold = place
    return :bought
  }

  @refusals.push(Refusal { place, said })
  :refused(said)
}

pub fn Search.offer_count(self) -> Int {
  @refusals.size + (if @sold is none { 0 } else { 1 })
}

// Whether there has been an offer, and no sale yet.
pub fn Search.is_under_way(self) -> Bool { not @refusals.is_empty() and @sold is none }

// The latest pair that was refused or sold, and what the customer said to it.
pub fn Search.latest_offer(self) -> (Slot, Answer)? {
  if @sold is some(place) { return (place, :bought) }
  refusal = try @refusals.last()
  (refusal.place, :refused(refusal.said))
}

// For each place, whether its pair could still be the one. `gaps` are the places that are empty.
pub fn Search.candidates(self, gaps: [Slot]) -> List<Bool> {
  require not gaps.has(@wanted)
  claim result.size == slot_count
  claim result[@wanted]
  claim every gap in gaps { not result[gap] }
  claim every refusal in @refusals { not result[refusal.place] }
  claim every place: Slot {
    if result[place] {
      (every refusal in @refusals { refusal.said.fits(@wall.at(place)) })
        and every recalled in @memories() { recalled.fits(@wall.at(place)) }
    }
  }

  // Until the sale, a pair on the wall is only ruled out by what was said. After it, one is left.
  claim every place: Slot {
    if @sold is not none {
      result[place] == (place == @wanted)
    } else {
      result[place]
        or gaps.has(place)
        or (any refusal in @refusals { not refusal.said.fits(@wall.at(place)) })
        or any recalled in @memories() { not recalled.fits(@wall.at(place)) }
    }
  }

  if @sold is some(place) { return List.filled_by(slot_count, other => other == place) }
  memories = @memories()
  var fits = @wall.pairs.map(pair => {
    memories.all(recalled => recalled.fits(pair))
      and @refusals.all(refusal => refusal.said.fits(pair))
  })

  for gap in gaps { fits[gap] = false }
  fits
}

// Whether the memories and the remarks so far leave this level of a trait open.
pub fn Search.allows(self, which: Trait, level: Level) -> Bool {
  claim if level == @wall.at(@wanted).level(which) { result }

  // A level is closed just when a remark or a memory about this very trait has gone against it.
  spec is_remarked = any refusal in @refusals {
    refusal.said.about == which and not refusal.said.allows(level)
  }

  spec is_recalled = any recalled in @memories() {
    recalled.about == which and not recalled.allows(level)
  }

  claim result != (is_remarked or is_recalled)

  @refusals.all(refusal => refusal.said.about != which or refusal.said.allows(level))
    and @memories().all(recalled => recalled.about != which or recalled.allows(level))
}

// The closest pair to `place` that fits every remark. There's always one, since the wanted pair
// does.
pub fn Search.nearest_candidate(self, place: Slot, gaps: [Slot]) -> Slot {
  require not gaps.has(@wanted)
  claim @candidates(gaps)[result]

  // None that fits is closer. Of equally close ones it's the first on the wall, so the choice can't
  // hint at which is wanted.
  claim every other: Slot {
    if @candidates(gaps)[other] {
      (slot.distance_squared(place, result), result) <= (slot.distance_squared(place, other), other)
    }
  }

  fits = @candidates(gaps)
  var best: Slot? = none
  for other in 0..slot_count {
    // The best so far is the first of the closest, among the places that have been passed.
    invariant if best is some(found) { found < other and fits[found] }
    invariant every passed in 0..other {
      if fits[passed] {
        best is some(found)
          and (slot.distance_squared(place, found), found)
            <= (slot.distance_squared(place, passed), passed)
      }
    }

    if not fits[other] { continue }
    if best is some(found)
        and slot.distance_squared(place, found) <= slot.distance_squared(place, other) {
      continue
    }

    best = other
  }

  best else panic("the wanted pair fits every remark")
}

// This search, once it has heard how another tab left it. Two tabs can each miss an offer that the
// other made, if they save in the same instant or a save fails. Any that a sale missed came too
// late.
pub fn Search.merged_with(self, other: Search) -> Search {
  claim result.wanted == other.wanted
  claim if other.sold is not none { identical(result, other) }
  claim if other.wanted == @wanted and other.sold is none {
    if @sold is not none {
      identical(result, self)
    } else {
      result.sold is none
        and result.refusals[..other.refusals.size] == other.refusals
        and every place: Slot {
          result.has_refused(place) == (@has_refused(place) or other.has_refused(place))
        }
    }
  }

  if other.wanted != @wanted or other.sold is not none { return other }
  if @sold is not none { return self }
  var merged = other
  for refusal in @refusals { _ = merged.offer(refusal.place) }
  merged
}

pub fn Search.has_same_wish(self, other: Search) -> Bool { @wanted == other.wanted }

// For when the point that it took turns out to have been spent on the sale, in another tab.
pub fn Search.drop_latest_refusal(edit self) { _ = @refusals.pop() }

spec fn Search.has_refused(self, place: Slot) -> Bool {
  any refusal in @refusals { refusal.place == place }
}

// What has to be kept of a search. The remarks follow from it.
pub type Notes { wanted: Slot, refused: List<Slot>, is_sold: Bool }
pub Notes is Json

pub fn Search.notes(self) -> Notes {
  Notes {
    wanted: @wanted,
    refused: @refusals.map(refusal => refusal.place),
    is_sold: @sold is not none,
  }
}

// Makes the noted offers again. Returns none if no search could have left these notes.
pub fn Search.resume(take shelves: Frozen<Wall>, notes: Notes) -> Search? {
  claim (result is not none)
    == (notes.refused.all_distinct(place => place) and not notes.refused.has(notes.wanted))
  claim if result is some(resumed) {
    identical(resumed.wall, shelves) and resumed.notes() == notes and resumed.remembered.is_empty()
  }

  var resumed = Search(shelves, notes.wanted)
  for place in notes.refused {
    if resumed.offer(place) is not :refused(_) { return none }
  }

  if notes.is_sold { _ = resumed.offer(notes.wanted) }
  resumed
}

// Any search comes back from its notes with the same wish, refusals, remarks and sale.
pub proof fn resumes_as_it_was(search: Search) {
  claim Search.resume(search.wall, search.notes()) is some(resumed)
    and resumed.wanted == search.wanted
    and resumed.refusals == search.refusals
    and resumed.sold == search.sold
}
