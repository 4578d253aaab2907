// Paints a pair of shoes.
import browser
import ./drawing { Pen, follow, stroke }
import ./dyes { Dye }
import ./last
import ./pattern { Material, Piece }
import ./point { Point }
import ./shoe { Shoe }

// A pair that's only a few pixels wide needs no fine curves or outlines.
pub table Detail | fineness: Int {
  rough          | 3
  fine           | 10
}

const ink = "#24121a"

// How far the second shoe shows past the first.
const stagger = 7.0

// Every pair has the same scale until it takes up this share of its headroom.
const unshrunk_share = 0.75

// How tall a shoe is drawn under a shelf, in the last's units. The tall ones share out the top of
// the headroom. If each were just shrunk to fit, they'd all come out the same height.
fn fitted_height(height: F64, headroom: F64) -> F64 {
  unshrunk = headroom * unshrunk_share
  if height <= unshrunk or headroom >= last.tallest { return height }
  unshrunk + (height - unshrunk) * (headroom - unshrunk) / (last.tallest - unshrunk)
}

// Under any shelf, a taller shoe is drawn taller, and still fits.
pub proof fn keeps_taller(lower: F64, higher: F64, headroom: F64) {
  require 1.0 <= headroom <= 10_000.0
  require 0.0 <= lower <= last.tallest and lower + 1.0 <= higher <= last.tallest
  claim fitted_height(lower, headroom) < fitted_height(higher, headroom)
  claim fitted_height(higher, headroom) <= headroom + 0.001
}

// The pixels to one of the last's units, for a shoe of this height in a space of this size.
fn scale_for(height: F64, room: Point) -> F64 {
  full_scale = room.x / (last.longest + stagger)
  full_scale * fitted_height(height, room.y / full_scale) / height
}

// Paints the pair in a space of this size, standing on the middle of its bottom edge.
pub fn paint_pair(pen: Pen, pair: Shoe, foot: Point, room: Point, detail: Detail) {
  pieces = pattern.pieces(pair, detail.fineness)
  dye = dyes.of(pair.color)
  scale = scale_for(pattern.height_of(pieces), room)
  pen.save()
  pen.transform(scale, 0, 0, -scale, foot.x, foot.y)
  pen.line_join = :round
  pen.line_cap = :round
  pen.translate(stagger / 2.0, 0)
  paint_far_shoe(pen, pieces, dye)
  pen.translate(-stagger, 0)
  for piece in pieces { paint_piece(pen, piece, dye, detail) }
  pen.restore()
}

// The other shoe of the pair stands behind, in the first one's shadow.
fn paint_far_shoe(pen: Pen, pieces: [Piece], dye: Dye) {
  pen.fill_style = dye.shadow
  for piece in pieces {
    if piece.material is :lining | :shine | :lace { continue }
    follow(pen, piece.outline)
    pen.fill()
  }
}

fn paint_piece(pen: Pen, piece: Piece, dye: Dye, detail: Detail) {
  if piece.material is :shine | :lace {
    if detail == :rough { return }
    follow(pen, piece.outline)
    stroke(pen, color_of(piece.material, dye), 1.8)
    return
  }

  follow(pen, piece.outline)
  pen.fill_style = color_of(piece.material, dye)
  pen.fill()
  if detail == :fine and piece.material != :lining {
    pen.close_path()
    stroke(pen, ink, 0.8)
  }
}

fn color_of(material: Material, dye: Dye) -> Str {
  match material {
    :leather => dye.leather
    :trim => dye.trim
    :lining | :lace => dye.lining
    :insole => "#ecc9a0"
    :hide => "#54321f"
    :rubber => "#fbf7ee"
    :cork => "#c8965a"
    :shine => "#ffffff66"
  }
}
