// A flat picture of the whole wall, which is kept off the screen. Ten thousand pairs are too many
// to paint in each frame, so all but the largest are copied from here.
import browser
import ./niche
import ./point { Point }
import ./quad { Quad }
import ./shoe_art { Pen }
import ./slot { Slot, side, slot_count }
import ./wall { Wall }

const tile_width = 24.0

// `far` is `near` at half the size, since a picture that's shrunk a long way in one go sparkles.
pub type Mural { pub readonly tile: Point, near: Pen, far: Pen }

// `shown` is the size of the whole wall on the screen.
pub fn Mural.new(shelves: Wall, shown: Point) -> Mural {
  tile = tile_for(shown)
  near = blank_sheet(tile)
  for place in 0..slot_count {
    corner = slot.corner_of(place).times(tile)
    near.set_transform(1, 0, 0, 1, corner.x, corner.y)
    niche.paint_back(near, shelves.at(place), Quad.rectangle(tile))
    niche.paint_shoes(near, shelves.at(place), tile, :rough)
  }

  far = blank_sheet(tile / 2.0)
  far.draw_image(near.canvas, 0, 0, far.canvas.width, far.canvas.height)
  Mural { tile, near, far }
}

// Whether the shoes would look right if this were stretched to a wall of that shape.
pub fn Mural.suits(self, shown: Point) -> Bool { (tile_for(shown).y - @tile.y).abs() <= 2.0 }

// Copies a square of places to the pen's origin, at one unit to a place. `shown` is the number of
// pixels that each place will cover.
pub fn Mural.copy_onto(self, pen: Pen, corner: Slot, size: Int, shown: Point) {
  is_near = max(shown.x, shown.y) > 0.6 * tile_width
  (sheet, tile) = if is_near { (@near, @tile) } else { (@far, @tile / 2.0) }
  from = slot.corner_of(corner).times(tile)

  // Neighboring patches don't meet exactly, so each takes in a little of the next.
  span = F64(size) * 1.08 + 0.04
  pen.draw_image(sheet.canvas, from.x, from.y, span * tile.x, span * tile.y, 0, 0, span, span)
}

// The height is even, so that the half-size tiles are whole pixels too.
fn tile_for(shown: Point) -> Point {
  point.at(tile_width, 2.0 * (tile_width / 2.0 / (shown.x / shown.y).clamp(0.7, 2.0)).round())
}

fn blank_sheet(tile: Point) -> Pen {
  canvas = document.create_element("canvas")
  canvas.width = tile.x * F64(side)
  canvas.height = tile.y * F64(side)
  canvas.get_context("2d") else panic("a new canvas has a 2D context")
}
