// The shape of the fisheye's bulge.
import ./point { Point }
import ./slot { side }

pub const weakest = 3.0
pub const strongest = 14.0

// The furthest that the lens pushes any pair outward, in places.
const most_push = 52.0

// At 1 the bulge would be a perfect dome, but a strong one then folds over near the wall's corners.
const roundness = 0.55

// `focus` is measured in places from the wall's top left corner. `power` is about how many times
// larger a pair is there than it would be on a flat wall.
pub data Lens { focus: Point, power: F64 }

// Where the lens moves a point that's `along` places from the focus on one axis, and `aside` places
// on the other. The result is on the first axis, and the whole wall has yet to be shrunk to fit.
pub fn Lens.bulge(self, along: F64, aside: F64) -> F64 {
  push = most_push * (1.0 - 1.0 / @power)

  // The core's size sets the slope at the focus. The part of it under the root rounds off the
  // bulge, which would otherwise come to a point there.
  core = push / (2.0 * @power - 1.0)
  distance = (along * along + aside * aside * roundness + 0.12 * core * core).sqrt()
  along + push * along / (distance + 0.65 * core)
}

// Where the focus appears, from 0 to 1 across and down the picture.
pub fn Lens.center(self) -> Point { point.at(@share_before(@focus.x), @share_before(@focus.y)) }

fn Lens.share_before(self, position: F64) -> F64 {
  before = @bulge(position, 0.0)
  before / (before + @bulge(F64(side) - position, 0.0))
}

// The focus that would appear at this point of the picture.
pub fn Lens.focus_for(self, center: Point) -> Point {
  point.at(@position_for(center.x), @position_for(center.y))
}

// The focus goes no further out than the middle of an outermost pair.
fn Lens.position_for(self, share: F64) -> F64 {
  var low = 0.5, high = F64(side) - 0.5
  for _ in 0..24 {
    middle = (low + high) / 2.0
    if @share_before(middle) < share { low = middle } else { high = middle }
  }

  low
}
