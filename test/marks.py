"""Notes the words, plates and rings of each frame of the wall, as they're painted."""
import json
import re

# Each frame begins with the page's only fillRect. A box is [left, top, right, bottom], in the page's
# pixels. A word's plate is the last shape that was filled before it, and `held` is the white frame.
NOTE_MARKS = """
  const pen = CanvasRenderingContext2D.prototype
  const watch = (name, note) => {
    const paint = pen[name]
    pen[name] = function (...args) {
      if (this.canvas.id == 'wall') note(this, ...args)
      paint.apply(this, args)
    }
  }
  const boxOn = (pen, left, top, right, bottom) => [[left, top], [right, bottom]]
    .map(([x, y]) => pen.getTransform().transformPoint({ x, y }))
    .flatMap(({ x, y }) => [x / devicePixelRatio, y / devicePixelRatio])

  let shape, filled, corners
  watch('fillRect', () => { window.marks = { words: [], rings: [] } })
  watch('beginPath', () => { shape = null; corners = [] })
  watch('lineTo', (_, x, y) => corners.push([x, y]))
  watch('roundRect', (pen, x, y, width, height) => { shape = boxOn(pen, x, y, x + width, y + height) })
  watch('arc', (pen, x, y, r) => { shape = boxOn(pen, x - r, y - r, x + r, y + r) })
  watch('fill', () => { filled = shape })
  watch('stroke', pen => {
    if (pen.strokeStyle == '#ffe9a8') marks.rings.push(shape)
    if (pen.strokeStyle != '#ffffff') return
    const [xs, ys] = [0, 1].map(axis => corners.map(corner => corner[axis]))
    marks.held = boxOn(pen, Math.min(...xs), Math.min(...ys), Math.max(...xs), Math.max(...ys))
  })
  watch('fillText', (pen, text, x, y, widest = Infinity) => {
    const size = pen.measureText(text), squeeze = Math.min(1, widest / size.width)
    const ink = boxOn(pen, x - size.actualBoundingBoxLeft * squeeze, y - size.actualBoundingBoxAscent,
                      x + size.actualBoundingBoxRight * squeeze, y + size.actualBoundingBoxDescent)
    marks.words.push({ text, ink, plate: filled, color: pen.fillStyle, opacity: pen.globalAlpha })
  });
"""

FIVE_OFFERS = [(51, 21), (58, 18), (90, 25), (87, 41), (88, 43)]
WISHES = [(85, 89), (12, 70), (70, 15), (30, 30), (45, 80), (5, 5)]


def slot_of(shelf, place):
    return (shelf - 1) * 100 + place - 1


def notes_of(wanted, offers):
    return {"wanted": slot_of(*wanted), "refused": [slot_of(*it) for it in offers], "is_sold": False}


def new_day():
    turns = [{"hunt": notes_of(wish, []), "lightings": 0, "is_lamp_lit": False} for wish in WISHES]
    return {"id": "today", "turns": turns, "serving": 0, "is_closed": False}


def open_search(tab, width, height, offers, wanted=(85, 89), density=1):
    """Opens the page again at this size, on a search in which these pairs have been refused."""
    kept = {"id": "first", "visitor": "pike", "notes": notes_of(wanted, offers)}
    open_kept(tab, width, height, kept, density)


def open_kept(tab, width, height, kept, density=1):
    tab.value_of(f"localStorage.search = {json.dumps(json.dumps(kept))}; window.isStale = true")
    tab.call("Emulation.setDeviceMetricsOverride",
             width=width, height=height, deviceScaleFactor=density, mobile=False)
    tab.call("Page.navigate", url=tab.value_of("location.href"))
    tab.wait_for("!window.isStale && !!window.marks && document.activeElement.id == 'wall'")
    tab.pass_frames()


def go_to(tab, shelf, place):
    """Takes hold of a pair by the arrow keys, and returns the marks that are then painted."""
    address = tab.value_of("document.querySelector('.place').innerText")
    from_shelf, from_place = map(int, re.findall(r"\d+", address))
    keys = (["ArrowDown"] * (shelf - from_shelf) + ["ArrowUp"] * (from_shelf - shelf)
            + ["ArrowRight"] * (place - from_place) + ["ArrowLeft"] * (from_place - place))
    tab.value_of(f"for (const key of {keys})"
                 " wall.dispatchEvent(new KeyboardEvent('keydown', { key, bubbles: true }))")
    tab.pass_frames()
    return tab.value_of("marks")


def signs_in(marks):
    return [word for word in marks["words"] if word["text"].isupper()]


def overlap(a, b):
    return a[0] < b[2] and b[0] < a[2] and a[1] < b[3] and b[1] < a[3]
