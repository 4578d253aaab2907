// A flat picture of the whole wall, which is kept off the screen. Ten thousand pairs are too many
// to paint in each frame, so all but the largest are copied from here.
import browser
import ./drawing { Pen }
import ./lighting { Look }
import ./niche { Space }
import ./point { Point }
import ./slot { Slot, side, slot_count }
import ./wall { Wall }

const tile_width = 24.0

// `shoes` has the pairs alone, and `near` has them on their shelves. `far` is `near` at half the
// size, since a picture that's shrunk a long way in one go sparkles.
pub type Mural { pub readonly tile: Point, shoes: Pen, near: Pen, far: Pen }

// `shown` is the size of the whole wall on the screen.
pub fn Mural.new(shelves: Wall, looks: [Look], shown: Point) -> Mural {
  // Each pair is painted on its own tile.
  claim before niche.paint_shoes(_, pair) {
    last move_to_tile(_, place) returned _ and pair == shelves.at(place)
  }

  tile = tile_for(shown)
  shoes = blank_sheet(tile)
  for place in 0..slot_count {
    move_to_tile(shoes, place, tile)
    niche.paint_shoes(shoes, shelves.at(place), tile, :rough)
  }

  picture = Mural { tile, shoes, near: blank_sheet(tile), far: blank_sheet(tile / 2.0) }
  picture.repaint(shelves, looks, List<Slot>.filled_by(slot_count, place => place))
  picture
}

pub fn Mural.repaint(self, shelves: Wall, looks: [Look], places: [Slot]) {
  claim before Mural.copy_shoes(_, _, copied) {
    last move_to_tile(_, place) returned _ and copied == place and not looks[place].is_empty
  }

  claim before niche.paint_card(_, _) {
    last move_to_tile(_, place) returned _ and looks[place].is_empty
  }

  // From far off, a pair is known by the color behind it and by its light.
  claim before niche.paint_back(_, pair, look) {
    last move_to_tile(_, place) returned _ and pair == shelves.at(place) and look == looks[place]
  }

  claim before niche.paint_veils(_, look) {
    last move_to_tile(_, place) returned _ and look == looks[place]
  }

  if places.is_empty() { return }
  space = Space.flat(@tile)
  for place in places {
    move_to_tile(@near, place, @tile)
    shown = niche.pair_at(shelves, looks, place)
    niche.paint(@near, shown, looks[place], space, _ => @copy_shoes(@near, place, @tile))
  }

  @far.draw_image(@near.canvas, 0, 0, @far.canvas.width, @far.canvas.height)
}

fn move_to_tile(pen: Pen, place: Slot, tile: Point) {
  corner = slot.corner_of(place).times(tile)
  pen.set_transform(1, 0, 0, 1, corner.x, corner.y)
}

// Copies one pair into a place that runs from the pen's origin to `room`, without squashing it.
pub fn Mural.copy_shoes(self, pen: Pen, place: Slot, room: Point) {
  from = slot.corner_of(place).times(@tile)
  size = @tile * min(room.x / @tile.x, room.y / @tile.y)
  (left, top) = ((room.x - size.x) / 2.0, (room.y - size.y) * niche.floor)
  pen.draw_image(@shoes.canvas, from.x, from.y, @tile.x, @tile.y, left, top, size.x, size.y)
}

// Whether the shoes would look right if this were stretched to a wall of that shape.
pub fn Mural.suits(self, shown: Point) -> Bool { (tile_for(shown).y - @tile.y).abs() <= 2.0 }

// Copies a square of places to the pen's origin, at one unit to a place. `shown` is the number of
// pixels that each place will cover.
pub fn Mural.copy_onto(self, pen: Pen, corner: Slot, size: Int, shown: Point) {
  is_near = max(shown.x, shown.y) > 0.6 * tile_width
  (sheet, tile) = if is_near { (@near, @tile) } else { (@far, @tile / 2.0) }
  from = slot.corner_of(corner).times(tile)

  // Neighboring patches don't meet exactly, so each takes in a little of the next.
  span = F64(size) * 1.08 + 0.04
  pen.draw_image(sheet.canvas, from.x, from.y, span * tile.x, span * tile.y, 0, 0, span, span)
}

// The height is even, so that the half-size tiles are whole pixels too.
fn tile_for(shown: Point) -> Point {
  point.at(tile_width, 2.0 * (tile_width / 2.0 / (shown.x / shown.y).clamp(0.7, 2.0)).round())
}

fn blank_sheet(tile: Point) -> Pen {
  canvas = document.create_element("canvas")
  canvas.width = tile.x * F64(side)
  canvas.height = tile.y * F64(side)
  canvas.get_context("2d") else panic("a new canvas has a 2D context")
}
