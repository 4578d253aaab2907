// Where every place on the wall appears through a lens.
//
// The wall is a mesh of 101 shelf lines and 101 upright lines. Each has a Ruler, which says where
// the lines of the other kind cross it.
import ./lens { Lens }
import ./point { Point }
import ./quad { Quad }
import ./ruler { Ruler, span }
import ./slot { Slot, side, slot_count }

pub type Line = Int where 0 <= it <= side

pub type Mesh { shelves: List<Ruler>, uprights: List<Ruler> }
  claim @shelves.size == side + 1 and @uprights.size == side + 1

pub fn Mesh.new(glass: Lens) -> Mesh {
  focus = glass.focus
  Mesh {
    shelves: List.filled_by(side + 1, shelf => divide(glass, focus.x, F64(shelf) - focus.y)),
    uprights: List.filled_by(side + 1, upright => divide(glass, focus.y, F64(upright) - focus.x)),
  }
}

// Divides a line that comes closest to the focus at `closest`, where it's `aside` places from it.
fn divide(glass: Lens, closest: F64, aside: F64) -> Ruler {
  ends = List.filled_by(side + 1, i => glass.bulge(F64(i) - closest, aside))
  Ruler(List.filled_by(side, i => weight_of(ends[i + 1] - ends[i])))
}

fn weight_of(room: F64) -> ruler.Weight { (room * 10_000.0).to_int_clamped(1, ruler.heaviest) }

fn Mesh.across(self, upright: Line, shelf: Line) -> Int { @shelves[shelf].marks[upright] }
fn Mesh.down(self, upright: Line, shelf: Line) -> Int { @uprights[upright].marks[shelf] }

// Through any lens, what's further along a shelf appears further right, and a lower shelf crosses
// each upright lower down.
pub proof fn keeps_order(mesh: Mesh, line: Line, earlier: Line, later: Line) {
  require earlier < later
  claim mesh.across(earlier, line) < mesh.across(later, line)
  claim mesh.down(line, earlier) < mesh.down(line, later)
}

// Through any lens, no part of the wall is pushed out of the picture.
pub proof fn keeps_wall_in_view(mesh: Mesh, upright: Line, shelf: Line) {
  claim 0 <= mesh.across(upright, shelf) <= span and 0 <= mesh.down(upright, shelf) <= span
}

// Where two lines cross, from 0 to 1 across and down the picture.
pub fn Mesh.crossing(self, upright: Line, shelf: Line) -> Point {
  point.at(F64(@across(upright, shelf)) / F64(span), F64(@down(upright, shelf)) / F64(span))
}

// The outline of the square of places that has this one at its top left.
pub fn Mesh.outline(self, place: Slot, size: Int = 1) -> Quad {
  (left, top) = (slot.column_of(place), slot.shelf_of(place))
  Quad {
    top_left: @crossing(left, top),
    top_right: @crossing(left + size, top),
    bottom_right: @crossing(left + size, top + size),
    bottom_left: @crossing(left, top + size),
  }
}

// The painting and the pointer go by outlines, which are in floats. Rounding doesn't close one up
// or turn it over, and each starts just where its neighbor ends.
pub proof fn keeps_outlines_in_order(mesh: Mesh, place: Slot) {
  shape = mesh.outline(place)
  claim shape.top_left.x < shape.top_right.x and shape.bottom_left.x < shape.bottom_right.x
  claim shape.top_left.y < shape.bottom_left.y and shape.top_right.y < shape.bottom_right.y
  claim if place % side < side - 1 {
    next = mesh.outline(place + 1)
    identical((next.top_left, next.bottom_left), (shape.top_right, shape.bottom_right))
  }

  claim if place < slot_count - side {
    below = mesh.outline(place + side)
    identical((below.top_left, below.top_right), (shape.bottom_left, shape.bottom_right))
  }
}

// The place that's drawn at this point of the picture, or none if that's outside it.
pub fn Mesh.place_under(self, spot: Point) -> Slot? {
  claim if result is some(place) { @outline(place).holds(spot) }
  claim if result is none {
    every place: Slot { not @outline(place).holds(spot) }
  }

  for place in 0..slot_count {
    if @outline(place).holds(spot) { return place }
  }

  none
}
