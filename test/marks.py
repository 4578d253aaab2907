"""Notes the words, plates and rings of each frame of the wall, as they're painted."""
from shop import go_to

# Each frame begins with the page's only fillRect. A box is [left, top, right, bottom], in the page's
# pixels. A word's plate is the last shape that was filled before it, and `held` is the white frame.
NOTE_MARKS = """
  const pen = CanvasRenderingContext2D.prototype
  const watch = (name, note) => {
    const paint = pen[name]
    pen[name] = function (...args) {
      if (this.canvas.id == 'wall') note(this, ...args)
      paint.apply(this, args)
    }
  }
  const boxOn = (pen, left, top, right, bottom) => [[left, top], [right, bottom]]
    .map(([x, y]) => pen.getTransform().transformPoint({ x, y }))
    .flatMap(({ x, y }) => [x / devicePixelRatio, y / devicePixelRatio])

  let shape, filled, corners
  watch('fillRect', () => { window.marks = { words: [], rings: [] } })
  watch('beginPath', () => { shape = null; corners = [] })
  watch('lineTo', (_, x, y) => corners.push([x, y]))
  watch('roundRect', (pen, x, y, width, height) => { shape = boxOn(pen, x, y, x + width, y + height) })
  watch('arc', (pen, x, y, r) => { shape = boxOn(pen, x - r, y - r, x + r, y + r) })
  watch('fill', () => { filled = shape })
  watch('stroke', pen => {
    if (pen.strokeStyle == '#ffe9a8') marks.rings.push(shape)
    if (pen.strokeStyle != '#ffffff') return
    const [xs, ys] = [0, 1].map(axis => corners.map(corner => corner[axis]))
    marks.held = boxOn(pen, Math.min(...xs), Math.min(...ys), Math.max(...xs), Math.max(...ys))
  })
  watch('fillText', (pen, text, x, y, widest = Infinity) => {
    const size = pen.measureText(text), squeeze = Math.min(1, widest / size.width)
    const ink = boxOn(pen, x - size.actualBoundingBoxLeft * squeeze, y - size.actualBoundingBoxAscent,
                      x + size.actualBoundingBoxRight * squeeze, y + size.actualBoundingBoxDescent)
    marks.words.push({ text, ink, plate: filled, color: pen.fillStyle, opacity: pen.globalAlpha })
  });
"""


def marks_at(tab, shelf, place):
    """The marks that are painted once the glass has gone to this place."""
    go_to(tab, shelf, place)
    return tab.value_of("marks")


def signs_in(marks):
    return [word for word in marks["words"] if word["text"].isupper()]


def remarks_in(marks):
    return [word for word in marks["words"] if word["text"].startswith("“")]


def overlap(a, b):
    return a[0] < b[2] and b[0] < a[2] and a[1] < b[3] and b[1] < a[3]
