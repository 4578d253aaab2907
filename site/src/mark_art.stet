// Paints the marks that a search leaves on the wall. Sizes here are in the page's pixels.
import browser
import math { tau }
import ./fisheye { Mesh }
import ./point { Point }
import ./search { Refusal }
import ./shoe_art { Pen, stroke }
import ./slot { Slot }

// When no more than this many pairs fit, they'd be easy to miss in the dark.
const few = 40

const number_radius = 8.5

pub fn paint_glints(pen: Pen, candidates: [Slot], mesh: Mesh, size: Point) {
  claim before Mesh.outline(_, ringed) { candidates.has(ringed) }

  if candidates.size > few { return }
  for place in candidates {
    shape = mesh.outline(place).scaled(size)
    if min(shape.size().x, shape.size().y) > 14.0 { continue }
    circle(pen, shape.middle(), 7.0)
    pen.fill_style = "#ffe9a855"
    pen.fill()
    stroke(pen, "#ffe9a8", 1.25)
  }
}

// Each refused pair gets its number from the list on the counter.
pub fn paint_refusals(pen: Pen, refusals: [Refusal], mesh: Mesh, size: Point) {
  pen.font = "700 11px system-ui, sans-serif"
  pen.text_align = :center
  pen.text_baseline = :middle
  for i, refusal in refusals {
    shape = mesh.outline(refusal.place).scaled(size)

    // The top right of a place is empty, since that's above the toes.
    spot = keep_inside(shape.middle().toward(shape.top_right, 0.6), size)
    circle(pen, spot, number_radius)
    pen.fill_style = "#9c2338"
    pen.fill()
    stroke(pen, "#f7efdc", 1.25)
    pen.fill_style = "#ffffff"
    pen.fill_text("{i + 1}", spot.x, spot.y + 0.5)
  }
}

// The nearest spot at which the whole of a number is on the canvas.
fn keep_inside(spot: Point, size: Point) -> Point {
  point.at(
    max(number_radius, min(spot.x, size.x - number_radius)),
    max(number_radius, min(spot.y, size.y - number_radius)),
  )
}

fn circle(pen: Pen, center: Point, radius: F64) {
  pen.begin_path()
  pen.arc(center.x, center.y, radius, 0, tau)
}
