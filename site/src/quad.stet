// The outline of a place on the wall, which the fisheye may have slanted.
import ./point { Point }

pub data Quad { top_left: Point, top_right: Point, bottom_right: Point, bottom_left: Point }

// An upright rectangle from the origin to `size`.
pub fn Quad.rectangle(size: Point) -> Quad {
  Quad {
    top_left: Point {},
    top_right: Point { x: size.x },
    bottom_right: size,
    bottom_left: Point { y: size.y },
  }
}

pub fn Quad.corners(self) -> List<Point> { [@top_left, @top_right, @bottom_right, @bottom_left] }

pub fn Quad.middle(self) -> Point {
  (@top_left + @top_right + @bottom_right + @bottom_left) / 4.0
}

// Its width along the bottom, and its mean height.
pub fn Quad.size(self) -> Point {
  height = (@bottom_left.y + @bottom_right.y - @top_left.y - @top_right.y) / 2.0
  point.at(@bottom_right.x - @bottom_left.x, height)
}

pub fn Quad.scaled(self, scale: Point) -> Quad {
  Quad {
    top_left: @top_left.times(scale),
    top_right: @top_right.times(scale),
    bottom_right: @bottom_right.times(scale),
    bottom_left: @bottom_left.times(scale),
  }
}

// Where a flat picture's origin is drawn, and how far one unit across or down it goes.
pub data Slant { origin: Point, across: Point, down: Point }

// The point of the flat picture that's drawn at this spot.
pub fn Slant.source_of(self, spot: Point) -> Point {
  offset = spot - @origin
  point.at(offset.x * @down.y - offset.y * @down.x, offset.y * @across.x - offset.x * @across.y)
    / (@across.x * @down.y - @across.y * @down.x)
}

// Lays a rectangle from the origin to `size` on the shape, as well as that can be done without
// bending it. Its bottom edge lands exactly, so that the shoes stand on the shelf.
pub fn Quad.slant(self, size: Point) -> Slant {
  sides = (@bottom_left + @bottom_right - @top_left - @top_right) / 2.0
  Slant {
    origin: @bottom_left - sides,
    across: (@bottom_right - @bottom_left) / size.x,
    down: sides / size.y,
  }
}

pub fn Quad.holds(self, spot: Point) -> Bool {
  spot.side_of(@top_left, @top_right) >= 0.0
    and spot.side_of(@top_right, @bottom_right) >= 0.0
    and spot.side_of(@bottom_right, @bottom_left) >= 0.0
    and spot.side_of(@bottom_left, @top_left) >= 0.0
}
