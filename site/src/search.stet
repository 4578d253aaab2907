// One customer's search for one pair.
import ./remark { Remark }
import ./shoe { Level, Trait }
import ./slot { Slot, slot_count }
import ./wall { Wall }

pub data Refusal { place: Slot, said: Remark }

// Only this file can read `wanted`, so nothing that's drawn can give it away.
pub type Search {
  wall: Frozen<Wall>,
  wanted: Slot,
  pub readonly refusals: List<Refusal>,
  pub readonly sold: Slot?,
}
  // Whatever has been said so far is true of the wanted pair, and rules out the refused one.
  claim every refusal in @refusals {
    refusal.said.fits(@wall.at(@wanted)) and not refusal.said.fits(@wall.at(refusal.place))
  }
  claim @sold is none or @sold == @wanted

// The customer's wish is a place on the wall, so it can't be for a pair that's out of stock.
pub fn Search.new(take shelves: Frozen<Wall>, wanted: Slot) -> Search {
  claim identical(result.wall, shelves) and result.wanted == wanted
  claim result.refusals.is_empty() and result.sold is none

  Search { wall: shelves, wanted, refusals: [], sold: none }
}

pub type Answer = bought | refused(Remark) | seen_before(Remark) | already_served

// Showing a pair for a second time costs nothing, and nor does an offer after the sale.
pub fn Search.offer(edit self, place: Slot) -> Answer {
  claim @wanted == old @wanted and identical(@wall, old @wall)
  claim (result == :already_served) == (old @sold is not none)
  claim (result == :bought) == (old @sold is none and place == @wanted)
  claim match result {
    :bought => @sold == place and @refusals == old @refusals
    :refused(said) => @sold is none
      and remark.remark_on(@wall.at(place), @wall.at(@wanted)) == said
      and @refusals == old @refusals + [Refusal { place, said }]
    :seen_before(said) => identical(self, old self) and @refusals.has(Refusal { place, said })
    :already_served => identical(self, old self)
  }

  if @sold is not none { return :already_served }
  if @refusals.first_where(refusal => refusal.place == place) is some(earlier) {
    return :seen_before(earlier.said)
  }

  said = remark.remark_on(@wall.at(place), @wall.at(@wanted)) else {
    @sold = place
    return :bought
  }

  @refusals.push(Refusal { place, said })
  :refused(said)
}

pub fn Search.offer_count(self) -> Int {
  @refusals.size + (if @sold is none { 0 } else { 1 })
}

// For each place, whether its pair could still be the one.
pub fn Search.candidates(self) -> List<Bool> {
  claim result.size == slot_count
  claim result[@wanted]
  claim every refusal in @refusals { not result[refusal.place] }
  claim every place: Slot {
    if result[place] {
      every refusal in @refusals { refusal.said.fits(@wall.at(place)) }
    }
  }

  if @sold is some(place) { return List.filled_by(slot_count, other => other == place) }
  @wall.pairs.map(pair => @refusals.all(refusal => refusal.said.fits(pair)))
}

// Whether the remarks so far leave this level of a trait open.
pub fn Search.allows(self, which: Trait, level: Level) -> Bool {
  claim if level == @wall.at(@wanted).level(which) { result }

  @refusals.all(refusal => refusal.said.about != which or refusal.said.allows(level))
}

// The closest pair to `place` that fits every remark. There's always one, since the wanted pair
// does.
pub fn Search.nearest_candidate(self, place: Slot) -> Slot {
  claim @candidates()[result]

  fits = @candidates()
  var best: Slot? = none
  for other in 0..slot_count {
    if not fits[other] { continue }
    if best is some(found)
        and slot.distance_squared(place, found) <= slot.distance_squared(place, other) {
      continue
    }

    best = other
  }

  best else panic("the wanted pair fits every remark")
}
