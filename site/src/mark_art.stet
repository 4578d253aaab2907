// Paints the marks that a search leaves on the wall. Sizes here are in the page's pixels.
import browser
import math { tau }
import ./drawing { Pen, stroke }
import ./fisheye { Mesh }
import ./layout { Label, Layout }
import ./point { Point }
import ./rect { Rect }
import ./search { Refusal }
import ./slot { Slot }

// When no more than this many pairs fit, they'd be easy to miss in the dark.
const few = 40

const ring_radius = 7.0
const number_radius = 8.5

pub fn rings_for(candidates: [Slot], mesh: Mesh, size: Point) -> List<Rect> {
  claim before Mesh.outline(_, ringed) { candidates.has(ringed) }

  if candidates.size > few { return [] }
  var rings = List<Rect>()
  for place in candidates {
    shape = mesh.outline(place).scaled(size)
    if min(shape.size().x, shape.size().y) > 14.0 { continue }
    rings.push(Rect.around(shape.middle(), point.at(2.0, 2.0) * ring_radius))
  }

  rings
}

// Each refused pair gets its number from the list on the counter.
pub fn numbers_for(refusals: [Refusal], mesh: Mesh, size: Point) -> List<Label> {
  List.filled_by(refusals.size, i => {
    shape = mesh.outline(refusals[i].place).scaled(size)

    // The top right of a place is empty, since that's above the toes.
    spot = shape.middle().toward(shape.top_right, 0.6)
    Label { words: "{i + 1}", plate: Rect.near(spot, point.at(2.0, 2.0) * number_radius, size) }
  })
}

pub fn paint_rings(pen: Pen, marks: Layout) {
  for ring in marks.rings {
    circle(pen, ring.middle(), ring_radius)
    pen.fill_style = "#ffe9a855"
    pen.fill()
    stroke(pen, "#ffe9a8", 1.25)
  }
}

pub fn paint_numbers(pen: Pen, marks: Layout) {
  pen.font = "700 11px system-ui, sans-serif"
  pen.text_align = :center
  pen.text_baseline = :middle
  for number in marks.numbers {
    spot = number.plate.middle()
    circle(pen, spot, number_radius)
    pen.fill_style = drawing.red
    pen.fill()
    stroke(pen, drawing.cream, 1.25)
    pen.fill_style = "#ffffff"
    pen.fill_text(number.words, spot.x, spot.y + 0.5)
  }
}

// Until the pen is restored, it leaves the rings and the pairs inside them alone.
pub fn mask_rings(pen: Pen, marks: Layout, size: Point) {
  // Two holes in one clip would cancel out where they overlap.
  for ring in marks.rings {
    circle(pen, ring.middle(), ring_radius + 2.0)
    pen.rect(0, 0, size.x, size.y)
    pen.clip(:evenodd)
  }
}

fn circle(pen: Pen, center: Point, radius: F64) {
  pen.begin_path()
  pen.arc(center.x, center.y, radius, 0, tau)
}
