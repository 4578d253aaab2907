// The canvas that shows the wall.
import browser
import ./clerk
import ./keys
import ./label_art
import ./ladder_art
import ./lens { Lens }
import ./lighting { Lighting, Look }
import ./mark_art
import ./mural { Mural }
import ./point { Point }
import ./search { Refusal }
import ./shoe_art { Pen }
import ./shop
import ./slot { Slot }
import ./wall_art { Scene }

// A browser may wipe its canvases, as when its GPU is reset. The mural's are lost then too.
var is_wiped = false

pub view Stage() {
  <canvas
    id="wall"
    role="application"
    tabindex="0"
    autofocus
    aria-label="The wall of shoes"
    on.mount={await animate(element)}
    on.pointerdown={clerk.press(event)}
    on.mousedown={clerk.count_click(event)}
    on.pointermove={clerk.move(event)}
    on.pointerup={if clerk.release(event) is some(place) { clerk.offer(place) }}
    on.pointercancel={clerk.cancel(event)}
    on.pointerleave={clerk.leave(event)}
    on.keydown.enter={keys.press_enter(event)}
    on.wheel={clerk.turn_wheel(event)}
  ></canvas>
}

// The picture is only painted again when the lighting or one of these has changed.
data Sight { size: Point, glass: Lens, held: Slot, is_moving: Bool, refusals: List<Refusal> }

fn animate(canvas: HTMLCanvasElement) {
  pen = canvas.get_context("2d", alpha: false) else return
  canvas.on_contextrestored(_ => @is_wiped = true)
  var lamps = Lighting(shop.looks)
  var picture = Mural(shop.shelves, lamps.looks, fit(canvas))
  var painted: Sight? = none, last_frame: F64? = none, seconds = 0.0
  loop {
    clerk.advance(seconds)
    relit = lamps.spread(shop.looks, clerk.glass.focus, seconds)
    picture.repaint(shop.shelves, lamps.looks, relit)

    sight = look_at(canvas)
    if @is_wiped or not picture.suits(sight.size) {
      picture = Mural(shop.shelves, lamps.looks, sight.size)
      painted = none
      @is_wiped = false
    }

    if painted != sight or not relit.is_empty() { paint(pen, sight, picture, lamps.looks) }
    painted = sight

    now = await Window.next_frame()
    seconds = seconds_between(last_frame else now, now)
    last_frame = now
  }
}

// For someone who has asked for less motion, each frame is long enough to finish any animation.
fn seconds_between(earlier: F64, later: F64) -> F64 {
  if Window.matches_media("(prefers-reduced-motion: reduce)") { return 10.0 }
  (later - earlier) / 1000.0
}

fn look_at(canvas: HTMLCanvasElement) -> Sight {
  Sight {
    size: fit(canvas),
    glass: clerk.glass,
    held: clerk.held,
    is_moving: clerk.is_moving,
    refusals: shop.hunt.refusals,
  }
}

fn paint(pen: Pen, sight: Sight, picture: Mural, looks: [Look]) {
  Sight { size, glass, held, is_moving, .. } = sight
  mesh = clerk.mesh
  wall_art.paint_wall(pen, Scene {
    shelves: shop.shelves,
    picture,
    looks,
    glass,
    mesh,
    size,
    is_moving,
  })

  ladder_art.paint_ladder(pen, glass.center().times(size), size)
  ladder_art.paint_frame(pen, mesh.outline(held).scaled(size), size)

  // Words and marks are sized in the page's pixels, so that they're as legible on any screen.
  pen.scale(density(), density())
  annotate(pen, size / density())
  pen.reset_transform()
}

fn annotate(pen: Pen, size: Point) {
  refusals = shop.hunt.refusals
  label_art.paint_signs(pen, shop.signs, clerk.mesh, clerk.glass.center(), size)
  if shop.is_dimming {
    mark_art.paint_glints(pen, shop.candidates, clerk.mesh, size)
  }

  mark_art.paint_refusals(pen, refusals, clerk.mesh, size)
  if refusals.first_where(refusal => refusal.place == clerk.held) is some(refusal) {
    shape = clerk.mesh.outline(refusal.place).scaled(size)
    label_art.paint_remark(pen, refusal.said.words(), shape, size)
  }
}

// Gives the canvas a pixel for each of the screen's, and returns its size in those.
fn fit(canvas: HTMLCanvasElement) -> Point {
  width = (F64(canvas.client_width) * density()).to_int_clamped(1, 8192)
  height = (F64(canvas.client_height) * density()).to_int_clamped(1, 8192)
  if canvas.width != width { canvas.width = width }
  if canvas.height != height { canvas.height = height }
  point.at(F64(width), F64(height))
}

fn density() -> F64 { min(window.device_pixel_ratio, 2.0) }
