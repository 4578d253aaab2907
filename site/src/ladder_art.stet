// Paints the ladder, the rim of the glass that it carries, and the frame round the pair in hand.
import browser
import math { tau }
import ./drawing { Pen, follow, stroke }
import ./point { Point }
import ./quad { Quad }

// The radius of the glass, as a share of the picture.
pub const rim = 0.225

const brass = "#e9bf62"
const shadow = "#24121a66"

// `center` is the middle of the glass, and `size` is the canvas's, both in pixels.
pub fn paint_ladder(pen: Pen, center: Point, size: Point) {
  unit = size.length() / 1200.0
  radius = size * rim
  paint_section(pen, center.x, center.y - radius.y + 2.0 * unit, 0.0, unit)
  paint_section(pen, center.x, center.y + radius.y - 2.0 * unit, size.y, unit)

  pen.begin_path()
  pen.ellipse(center.x, center.y, radius.x, radius.y, 0, 0, tau)
  stroke(pen, shadow, 9.0 * unit)
  stroke(pen, "#8a5f1c", 5.5 * unit)
  stroke(pen, brass, 3.0 * unit)
}

// The part of the ladder from the rim to the top or the bottom of the wall, where it has wheels.
fn paint_section(pen: Pen, middle: F64, from: F64, to: F64, unit: F64) {
  (left, right) = (middle - 17.0 * unit, middle + 17.0 * unit)
  is_upward = to == 0.0
  length = if is_upward { from } else { to - from }
  if length <= 0.0 { return }

  pen.begin_path()
  for rung in 1..=(length / (26.0 * unit)).floor().to_int_clamped(0, 200) {
    y = to + F64(rung) * 26.0 * unit * (if is_upward { 1.0 } else { -1.0 })
    pen.move_to(left, y)
    pen.line_to(right, y)
  }

  for x in [left, right] {
    pen.move_to(x, from)
    pen.line_to(x, to)
  }

  stroke(pen, "#3a2010", 4.6 * unit)
  stroke(pen, "#b57a42", 2.4 * unit)
  for x in [left, right] {
    paint_wheel(pen, point.at(x, to + (if is_upward { 5.0 } else { -5.0 }) * unit), unit)
  }
}

fn paint_wheel(pen: Pen, hub: Point, unit: F64) {
  pen.begin_path()
  pen.arc(hub.x, hub.y, 5.0 * unit, 0, tau)
  pen.fill_style = brass
  pen.fill()
  stroke(pen, "#3a2010", 1.5 * unit)
}

pub fn paint_frame(pen: Pen, shape: Quad, size: Point) {
  unit = size.length() / 1200.0
  pen.line_join = :round
  follow(pen, shape.corners())
  pen.close_path()
  stroke(pen, "#24121a", 5.0 * unit)
  stroke(pen, "#ffffff", 2.5 * unit)
}
