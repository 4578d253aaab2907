// Puts similar pairs together.
//
// Each round works out what the neighborhood of every place looks like on average, and then lets
// pairs trade places wherever that suits both neighborhoods better. The first neighborhoods are
// nearly as wide as the wall, which settles the regions. They shrink with each round, until only
// next-door pairs are being compared.
import random
import ./shoe { Shoe, Trait }
import ./slot { Slot, side, slot_count }

const widest_radius = 40
const trades_per_round = 8

// Height and openness count for most, since they're what tells a boot from a sandal.
table weight(which: Trait) -> Int {
  :height or :openness => 3
  :heel or :color      => 2
  :sole or :toe        => 1
}

// The weighted sum of each trait over the square round each place.
data Neighborhoods {
  height: List<Int>,
  openness: List<Int>,
  heel: List<Int>,
  color: List<Int>,
  sole: List<Int>,
  toe: List<Int>,
}

pub fn arrange(delivery: [Shoe], edit rng: random.Rng) -> List<Shoe> {
  require delivery.size == slot_count

  // Shelving neither loses a pair nor doubles one.
  claim is_permutation(result, delivery)

  var pairs = delivery.list()
  for radius in shrinking_radii() {
    around = survey(pairs, radius)
    for _ in 0..trades_per_round {
      reach = radius + 1
      trade_places(edit pairs, around, rng.between(-reach, reach), rng.between(0, reach))
    }
  }

  pairs
}

// Each radius is a twelfth smaller than the last, so the small whole numbers come up several times.
fn shrinking_radii() -> List<Int> {
  var radii = List<Int>(), hundredths = widest_radius * 100
  while hundredths >= 100 {
    radii.push(hundredths / 100)
    hundredths -= hundredths / 12
  }

  radii
}

// Offers each pair a trade with the one that's so far across and down from it.
fn trade_places(edit pairs: List<Shoe>, around: Neighborhoods, across: Int, down: Int) {
  claim is_permutation(pairs, old pairs)

  for here in 0..slot_count {
    there = slot.nearest(slot.column_of(here) + across, slot.shelf_of(here) + down)
    if around.favors_trade(pairs[here], here, pairs[there], there) { pairs.swap(here, there) }
  }
}

// A trade helps if the pair that has more of a trait goes to the neighborhood that has more of it.
fn Neighborhoods.favors_trade(self, a: Shoe, here: Slot, b: Shoe, there: Slot) -> Bool {
  gain = (a.height - b.height) * (@height[there] - @height[here])
    + (a.openness - b.openness) * (@openness[there] - @openness[here])
    + (a.heel - b.heel) * (@heel[there] - @heel[here])
    + (a.color - b.color) * (@color[there] - @color[here])
    + (a.sole - b.sole) * (@sole[there] - @sole[here])
    + (a.toe - b.toe) * (@toe[there] - @toe[here])
  gain > 0
}

fn survey(pairs: [Shoe], radius: Int) -> Neighborhoods {
  Neighborhoods {
    height: survey_trait(pairs, :height, radius),
    openness: survey_trait(pairs, :openness, radius),
    heel: survey_trait(pairs, :heel, radius),
    color: survey_trait(pairs, :color, radius),
    sole: survey_trait(pairs, :sole, radius),
    toe: survey_trait(pairs, :toe, radius),
  }
}

fn survey_trait(pairs: [Shoe], which: Trait, radius: Int) -> List<Int> {
  sum_squares(pairs.map(pair => pair.level(which) * weight(which)), radius)
}

// For each place, the sum of the values within `radius` columns and shelves of it. The wall's edge
// is repeated beyond it, so that every sum has as many terms.
pub fn sum_squares(values: [Int], radius: Int) -> List<Int> {
  sum_rows_and_turn(sum_rows_and_turn(values, radius), radius)
}

// Slides a window along each row, and writes the sums down a column. Doing that twice covers both
// directions, and leaves the grid the right way round.
fn sum_rows_and_turn(values: [Int], radius: Int) -> List<Int> {
  var sums = List.filled(slot_count, 0)
  for row in 0..side {
    var sum = 0
    for column in -radius..=radius { sum += values[slot.nearest(column, row)] }
    for column in 0..side {
      sums[column * side + row] = sum
      sum += values[slot.nearest(column + radius + 1, row)]
      sum -= values[slot.nearest(column - radius, row)]
    }
  }

  sums
}
