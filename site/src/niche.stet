// How one place on the wall is painted.
import browser
import ./drawing { Pen, follow }
import ./dyes
import ./lighting { Look }
import ./point { Point }
import ./quad { Quad, Slant }
import ./shoe { Shoe }
import ./shoe_art { Detail }
import ./slot { Slot }
import ./wall { Wall }

// How far down a place the top of its plank is.
pub const floor = 0.91

// Where a place is painted. Its wall fills `shape`. What stands on its shelf is drawn from the
// origin to `room`, which `slant` lays on the shape if the two differ. `closeness` is from 0 for a
// place that's far from the glass, to 1 for one that's under it.
pub data Space { shape: Quad, room: Point, slant: Slant? = none, closeness: F64 = 0.0 }

pub fn Space.flat(size: Point) -> Space { Space { shape: Quad.rectangle(size), room: size } }

// Returns none if the place is empty.
pub fn pair_at(shelves: Wall, looks: [Look], place: Slot) -> Shoe? {
  if looks[place].is_empty { none } else { shelves.at(place) }
}

// Paints a place's layers, from back to front. With no pair, it's an empty place. The caller puts
// the pair on the shelf, since that may be by `paint_shoes` or by a copy.
pub fn paint(pen: Pen, pair: Shoe?, look: Look, space: Space, put_pair: fn(Shoe)) {
  if pair is some(stocked) {
    paint_back(pen, stocked, look, space.shape, space.closeness)
    on_shelf(pen, space, () => put_pair(stocked))
    paint_veils(pen, look, space.shape, space.closeness)
  } else {
    paint_bare(pen, space.shape)
    on_shelf(pen, space, () => paint_card(pen, space.room))
  }
}

fn on_shelf(pen: Pen, space: Space, draw: fn()) {
  slant = space.slant else return draw()
  drawing.set_slant(pen, slant)
  draw()
  pen.reset_transform()
}

// The wall behind a pair, with the shadow of the shelf above and the plank below. As `closeness`
// goes from 0 to 1, the dimming moves from over the pair to here. It's a middle gray, which pale
// and dark pairs both show against, and beside which any lit wall is bright.
fn paint_back(pen: Pen, pair: Shoe, look: Look, shape: Quad, closeness: F64) {
  color: Str = if look.trend is some(level) {
    dyes.trend_color(level)
  } else {
    dyes.of(pair.color).niche
  }

  fill_band(pen, shape, 0.0, 1.0, color)
  if not look.is_lit and closeness > 0.0 {
    // A map's colors are only darkened, since gray would hide them.
    (shade, opacity) = if look.trend is none { ("#6c6874", 0.8) } else { ("#2a2433", 0.42) }
    veil(pen, shape, shade, opacity * closeness)
  }

  paint_shelf(pen, shape)
}

// An empty place is bare wood, which no pair has behind it.
fn paint_bare(pen: Pen, shape: Quad) {
  fill_band(pen, shape, 0.0, 1.0, "#452a17")
  paint_shelf(pen, shape)
}

fn paint_shelf(pen: Pen, shape: Quad) {
  fill_band(pen, shape, 0.0, 0.1, "#3a1c0a1c")
  fill_band(pen, shape, floor, 1.0, "#7a4e2d")
}

// Stands a card in an empty place that runs from the origin to `size`.
fn paint_card(pen: Pen, size: Point) {
  // The card is drawn a hundred units wide, so that one font does for every size.
  unit = min(size.x * 0.8, size.y * 1.2) / 100.0
  pen.save()
  pen.translate(size.x / 2.0, size.y * floor)
  pen.scale(unit, unit)
  pen.begin_path()
  pen.round_rect(-50, -56, 100, 56, 4)
  pen.fill_style = drawing.cream
  pen.fill()
  pen.font = "700 42px Georgia, 'Liberation Serif', serif"
  pen.text_align = :center
  pen.fill_style = drawing.red
  pen.text_baseline = :middle
  pen.fill_text("Sold", 0, -26, 90)
  pen.restore()
}

// Paints the pair in a place that runs from the origin to `size`.
pub fn paint_shoes(pen: Pen, pair: Shoe, size: Point, detail: Detail) {
  foot = point.at(size.x / 2.0, size.y * floor)
  shoe_art.paint_pair(pen, pair, foot, point.at(size.x * 0.97, size.y * 0.86), detail)
}

// A map's color and the dark both go over the pair, once that's painted. They thin to nothing as
// `closeness` goes from 0 to 1, so that any pair can be studied under the glass.
fn paint_veils(pen: Pen, look: Look, shape: Quad, closeness: F64) {
  if look.trend is some(level) {
    veil(pen, shape, dyes.trend_color(level), 0.7 * (1.0 - closeness))
  }

  if not look.is_lit { veil(pen, shape, "#150c24", 0.68 * (1.0 - closeness)) }
}

fn veil(pen: Pen, shape: Quad, color: Str, opacity: F64) {
  pen.global_alpha = opacity
  fill_band(pen, shape, 0.0, 1.0, color)
  pen.global_alpha = 1
}

// Fills the quad between two shares of its height.
fn fill_band(pen: Pen, shape: Quad, from: F64, to: F64, color: Str) {
  follow(pen, [
    shape.top_left.toward(shape.bottom_left, from),
    shape.top_right.toward(shape.bottom_right, from),
    shape.top_right.toward(shape.bottom_right, to),
    shape.top_left.toward(shape.bottom_left, to),
  ])

  pen.fill_style = color
  pen.fill()
}
