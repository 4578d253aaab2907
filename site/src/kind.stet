// The names that the trade has for shoes, and the part of the wall where each kind is thickest.
import ./dyes
import ./shelving
import ./shoe { Level, Shoe }
import ./slot { Slot, side }
import ./wall { Wall }

pub table Kind    | label: Str {
  riding_boots    | "riding boots"
  work_boots      | "work boots"
  heeled_boots    | "heeled boots"
  gladiators      | "gladiators"
  sandals         | "sandals"
  dancing_sandals | "dancing sandals"
  platforms       | "platforms"
  pumps           | "pumps"
  sneakers        | "sneakers"
  flats           | "flats"
  hybrids         | "hybrids"
}

table classify(height: Level, openness: Level, heel: Level, sole: Level) -> Kind {
  4..=9 | 0..=3 | 5..=9 | _     => :heeled_boots
  4..=9 | 0..=3 | _     | 5..=9 => :work_boots
  4..=9 | 0..=3 | _     | _     => :riding_boots
  4..=9 | 6..=9 | 0..=4 | _     => :gladiators
  4..=9 | _     | _     | _     => :hybrids
  _     | _     | 5..=9 | 5..=9 => :platforms
  _     | 6..=9 | 5..=9 | _     => :dancing_sandals
  _     | 6..=9 | _     | _     => :sandals
  _     | _     | 4..=9 | _     => :pumps
  _     | _     | _     | 5..=9 => :sneakers
  _     | _     | _     | _     => :flats
}

pub fn of(pair: Shoe) -> Kind { classify(pair.height, pair.openness, pair.heel, pair.sole) }

// Such as "Plum riding boots".
pub fn describe(pair: Shoe) -> Text { "{dyes.of(pair.color).name} {of(pair).label}" }

pub data Sign { which: Kind, place: Slot }

pub fn Sign.words(self) -> Text {
  if @which == :hybrids { "ODD HYBRIDS" } else { @which.label.upper_ascii() }
}

// No sign hangs this close to the edge of the wall, where it would be cut off.
const margin = 9

pub fn signs(shelves: Wall) -> List<Sign> {
  Kind.all.map(which => Sign { which, place: heart_of(shelves, which) })
}

// Summing twice makes a region peak in its middle, where once would leave a plateau.
fn heart_of(shelves: Wall, which: Kind) -> Slot {
  is_member = shelves.pairs.map(pair => if of(pair) == which { 1 } else { 0 })
  density = shelving.sum_squares(shelving.sum_squares(is_member, 4), 7)
  var heart = slot.nearest(margin, margin)
  for shelf in margin..side - margin {
    for column in margin..side - margin {
      place = slot.nearest(column, shelf)
      if density[place] > density[heart] { heart = place }
    }
  }

  heart
}
