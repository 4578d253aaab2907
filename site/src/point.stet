pub data Point { x: F64 = 0.0, y: F64 = 0.0 }
pub Point is vector

pub fn at(x: F64, y: F64) -> Point { Point { x, y } }

pub fn Point.length(self) -> F64 { (@x * @x + @y * @y).sqrt() }

// The point that's this share of the way to `other`.
pub fn Point.toward(self, other: Point, share: F64) -> Point { self + (other - self) * share }

// The sign of this says which side of the line from `from` to `to` the point is on.
pub fn Point.side_of(self, from: Point, to: Point) -> F64 {
  (to.x - from.x) * (@y - from.y) - (to.y - from.y) * (@x - from.x)
}

pub fn Point.times(self, other: Point) -> Point { at(@x * other.x, @y * other.y) }
