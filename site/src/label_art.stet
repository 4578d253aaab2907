// Paints the words that hang on the wall. Sizes here are in the page's pixels.
import browser
import ./drawing { Pen, stroke }
import ./fisheye { Mesh }
import ./kind { Sign }
import ./ladder_art
import ./layout { Label, Layout }
import ./point { Point }
import ./quad { Quad }
import ./rect { Rect }

// A plate hangs this far in from the edges of the canvas.
const margin = 2.0

const remark_font = "italic 600 17px Georgia, 'Liberation Serif', serif"

fn sign_height(size: Point) -> F64 {
  if size.x < 600.0 { 14.0 } else { 21.0 }
}

fn sign_font(size: Point) -> Text {
  "600 {sign_height(size) * 0.56}px Georgia, 'Liberation Serif', serif"
}

// `center` is the middle of the glass, and `size` is the canvas's.
pub fn sign_labels(pen: Pen, signs: [Sign], mesh: Mesh, center: Point, size: Point) -> List<Label> {
  pen.font = sign_font(size)
  signs.filter_map(sign => {
    spot = mesh.outline(sign.place).middle()

    // A sign fades as the glass comes near, so that it never hides an enlarged pair.
    opacity = (((spot - center).length() - ladder_art.rim) * 20.0).clamp(0.0, 1.0)
    if opacity == 0.0 { return none }
    Label { ..label_near(pen, sign.words(), spot.times(size), sign_height(size), size), opacity }
  })
}

// Repeats what was said of a pair just above it, which is where the player is looking.
pub fn remark_label(pen: Pen, words: Str, shape: Quad, size: Point) -> Label {
  pen.font = remark_font
  top = shape.top_left.toward(shape.top_right, 0.5)
  bottom = shape.bottom_left.toward(shape.bottom_right, 0.5)
  middle = if top.y > 40.0 { top - point.at(0.0, 22.0) } else { bottom + point.at(0.0, 22.0) }
  label_near(pen, "“{words}”", middle, 30.0, size)
}

// Fits a plate to the words, as close to `middle` as it can be without leaving the canvas.
fn label_near(pen: Pen, words: Str, middle: Point, height: F64, size: Point) -> Label {
  width = min(pen.measure_text(words).width + height * 0.8, size.x - 2.0 * margin)
  Label { words, plate: Rect.near(middle, point.at(width, height), size, margin: margin) }
}

pub fn paint_signs(pen: Pen, marks: Layout, size: Point) {
  pen.font = sign_font(size)
  for sign in marks.signs { paint_plate(pen, sign, "#14241fe0", "#f1d490") }
}

pub fn paint_remark(pen: Pen, marks: Layout) {
  pen.font = remark_font
  if marks.remark is some(said) { paint_plate(pen, said, drawing.cream, drawing.red) }
}

fn paint_plate(pen: Pen, label: Label, paper: Str, ink: Str) {
  Label { words, plate, opacity } = label
  (left, top, width, height) = (plate.left, plate.top, plate.size().x, plate.size().y)
  pen.global_alpha = opacity
  pen.begin_path()
  pen.round_rect(left, top, width, height, height * 0.2)
  pen.fill_style = paper
  pen.fill()
  stroke(pen, ink, 0.75)
  pen.fill_style = ink
  pen.text_align = :center
  pen.text_baseline = :middle

  // The last argument squeezes words that are too long for a narrow canvas.
  pen.fill_text(words, left + width / 2.0, top + height * 0.55, width - height * 0.4)
  pen.global_alpha = 1
}
