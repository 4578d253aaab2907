// What all the painters share.
import browser
import ./point { Point }
import ./quad { Slant }

pub type Pen = CanvasRenderingContext2D

// These match --paper and --red-ink in style.css.
pub const cream = "#f7efdc"
pub const red = "#9c2338"

// Starts a new path through these points.
pub fn follow(pen: Pen, points: [Point]) {
  pen.begin_path()
  for spot in points { pen.line_to(spot.x, spot.y) }
}

pub fn stroke(pen: Pen, color: Str, width: F64) {
  pen.stroke_style = color
  pen.line_width = width
  pen.stroke()
}

// Until its transform is reset, the pen lays a flat picture on this slant.
pub fn set_slant(pen: Pen, slant: Slant) {
  Slant { origin, across, down } = slant
  pen.set_transform(across.x, across.y, down.x, down.y, origin.x, origin.y)
}
