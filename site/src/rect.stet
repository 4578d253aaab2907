// The upright rectangle that a mark takes up on the canvas, in the page's pixels.
import math { tau }
import ./point { Point }

// Marks are kept this far apart, which leaves room for their outlines.
const clearance = 2.0

// A mark that looks for room tries this many directions, and goes a stride further each time round.
const way_count = 16
const stride = 2.0

pub data Rect { left: F64, top: F64, right: F64, bottom: F64 }

pub fn Rect.around(middle: Point, size: Point) -> Rect {
  (from, to) = (middle - size / 2.0, middle + size / 2.0)
  Rect { left: from.x, top: from.y, right: to.x, bottom: to.y }
}

// As close to `middle` as it can be, with a margin between it and the edges of the canvas.
pub fn Rect.near(middle: Point, size: Point, canvas: Point, margin: F64 = 0.0) -> Rect {
  Point { x, y } = size / 2.0 + point.at(margin, margin)
  spot = point.at(max(x, min(middle.x, canvas.x - x)), max(y, min(middle.y, canvas.y - y)))
  Rect.around(spot, size)
}

pub fn Rect.size(self) -> Point { point.at(@right - @left, @bottom - @top) }
pub fn Rect.middle(self) -> Point { point.at(@left + @right, @top + @bottom) / 2.0 }

pub spec fn Rect.touches(self, other: Rect) -> Bool {
  @left <= other.right and other.left <= @right and @top <= other.bottom and other.top <= @bottom
}

pub fn Rect.is_inside(self, canvas: Point) -> Bool {
  0.0 <= @left and @right <= canvas.x and 0.0 <= @top and @bottom <= canvas.y
}

fn Rect.is_clear_of(self, other: Rect) -> Bool {
  claim if result { not @touches(other) }

  leaves_clearance(@right, other.left)
    or leaves_clearance(other.right, @left)
    or leaves_clearance(@bottom, other.top)
    or leaves_clearance(other.bottom, @top)
}

fn leaves_clearance(end: F64, start: F64) -> Bool {
  claim if result { end < start }

  start - end >= clearance
}

// Shifts it by as little as will clear all that's taken. Returns none if that's more than `reach`.
pub fn Rect.find_room(self, taken: [Rect], reach: F64, canvas: Point) -> Rect? {
  claim if result is some(room) {
    room.is_inside(canvas) and every other in taken { not room.touches(other) }
  }

  for strides in 0..=(reach / stride).floor().to_int_clamped() {
    for way in 0..way_count {
      angle = tau * F64(way) / F64(way_count)
      Point { x, y } = point.at(angle.sin(), -angle.cos()) * (stride * F64(strides))
      room = Rect { left: @left + x, top: @top + y, right: @right + x, bottom: @bottom + y }
      if room.is_inside(canvas) and taken.all(other => room.is_clear_of(other)) { return room }
    }
  }

  none
}
