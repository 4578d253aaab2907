// Paints the words that hang on the wall.
import browser
import ./fisheye { Mesh }
import ./kind { Sign }
import ./ladder_art
import ./point { Point }
import ./quad { Quad }
import ./shoe_art { Pen, stroke }

// `center` is the middle of the glass, and `size` is the canvas's, in the page's pixels.
pub fn paint_signs(pen: Pen, signs: [Sign], mesh: Mesh, center: Point, size: Point) {
  height = if size.x < 600.0 { 14.0 } else { 21.0 }
  pen.font = "600 {height * 0.56}px Georgia, 'Liberation Serif', serif"
  for sign in signs {
    spot = mesh.outline(sign.place).middle()

    // A sign fades as the glass comes near, so that it never hides an enlarged pair.
    pen.global_alpha = (((spot - center).length() - ladder_art.rim) * 20.0).clamp(0.0, 1.0)
    paint_plate(pen, sign.words(), spot.times(size), height, size, "#14241fe0", "#f1d490")
  }

  pen.global_alpha = 1
}

// Repeats what was said of a pair just above it, which is where the player is looking.
pub fn paint_remark(pen: Pen, words: Str, shape: Quad, size: Point) {
  pen.font = "italic 600 17px Georgia, 'Liberation Serif', serif"
  top = shape.top_left.toward(shape.top_right, 0.5)
  bottom = shape.bottom_left.toward(shape.bottom_right, 0.5)
  middle = if top.y > 40.0 { top - point.at(0.0, 22.0) } else { bottom + point.at(0.0, 22.0) }
  paint_plate(pen, "“{words}”", middle, 30.0, size, "#f7efdc", "#9c2338")
}

// Paints words on a plate, as close to `middle` as it can be without leaving the canvas.
fn paint_plate(
  pen: Pen,
  words: Str,
  middle: Point,
  height: F64,
  size: Point,
  paper: Str,
  ink: Str,
) {
  width = pen.measure_text(words).width + height * 0.8
  left = max(2.0, min(middle.x - width / 2.0, size.x - width - 2.0))
  top = max(2.0, min(middle.y - height / 2.0, size.y - height - 2.0))
  pen.begin_path()
  pen.round_rect(left, top, width, height, height * 0.2)
  pen.fill_style = paper
  pen.fill()
  stroke(pen, ink, 0.75)
  pen.fill_style = ink
  pen.text_align = :center
  pen.text_baseline = :middle
  pen.fill_text(words, left + width / 2.0, top + height * 0.55)
}
