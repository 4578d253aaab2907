// Shares out a line across the picture among the hundred places that it passes.
//
// The lens only suggests how much room each place should get. Whatever it suggests, the places stay
// in order, each gets some room, and together they fill the line exactly.
import ./slot { side }

// The line's length, in units that are far finer than pixels.
pub const span = 1_000_000

pub const heaviest = 1_000_000
pub type Weight = Int where 1 <= it <= heaviest

// Place `i` runs from `marks[i]` to `marks[i + 1]`.
pub type Ruler { pub readonly marks: List<Int> }
  claim @marks.size == side + 1 and @marks[0] == 0 and @marks[side] == span
  claim every later in 0..=side {
    every earlier in 0..later { @marks[earlier] < @marks[later] }
  }

pub fn Ruler.new(weights: [Weight]) -> Ruler {
  require weights.size == side

  total = weights.sum()
  var marks: List<Int> = [0], so_far = 0
  for i, weight in weights {
    // Each mark is a rising share of the line plus a count, so it has to be past the one before.
    invariant so_far == weights[..i].sum() and marks.size == i + 1 and marks[0] == 0
    invariant marks[i] == i + so_far * (span - side) / total

    so_far += weight

    // One unit is set aside for each place, so that rounding can't leave it with none.
    marks.push(i + 1 + so_far * (span - side) / total)
  }

  Ruler { marks }
}
