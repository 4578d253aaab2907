// The places on the wall, which are numbered along each shelf from the top left.
import ./point { Point }

// There are this many shelves, and each has this many places.
pub const side = 100
pub const slot_count = side * side

pub type Slot = Int where 0 <= it < slot_count

pub fn shelf_of(place: Slot) -> Int { place / side }
pub fn column_of(place: Slot) -> Int { place % side }

// These two are measured in places from the wall's top left corner.
pub fn corner_of(place: Slot) -> Point { point.at(F64(column_of(place)), F64(shelf_of(place))) }
pub fn middle_of(place: Slot) -> Point { corner_of(place) + point.at(0.5, 0.5) }

// A column or a shelf that's off the wall stands for the nearest one that's on it.
pub fn nearest(column: Int, shelf: Int) -> Slot {
  claim if 0 <= column < side and 0 <= shelf < side {
    column_of(result) == column and shelf_of(result) == shelf
  }

  shelf.clamp(0, side - 1) * side + column.clamp(0, side - 1)
}

pub fn distance_squared(a: Slot, b: Slot) -> Int {
  across = column_of(a) - column_of(b)
  down = shelf_of(a) - shelf_of(b)
  across * across + down * down
}

// The distance is a straight line across the wall, however the places are numbered.
pub proof fn measures_straight(column: Int, shelf: Int, across: Int, down: Int) {
  require 0 <= column < side and 0 <= column + across < side
  require 0 <= shelf < side and 0 <= shelf + down < side
  claim distance_squared(shelf * side + column, (shelf + down) * side + column + across)
    == across * across + down * down
}

pub fn address(place: Slot) -> Text { "Shelf {shelf_of(place) + 1}, place {column_of(place) + 1}" }
