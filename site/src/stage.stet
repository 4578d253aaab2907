// The canvas that shows the wall.
import browser
import ./clerk
import ./drawing { Pen }
import ./hints
import ./keys
import ./label_art
import ./ladder_art
import ./layout { Layout }
import ./lens { Lens }
import ./lighting { Lighting, Look }
import ./mark_art
import ./mural { Mural }
import ./point { Point }
import ./pointers
import ./search { Refusal }
import ./shop
import ./slot { Slot }
import ./wall_art { Scene }

// A browser may wipe its canvases, as when its GPU is reset. The mural's are lost then too.
var is_wiped = false

pub view Stage() {
  <canvas
    id="wall"
    role="application"
    tabindex="0"
    autofocus
    aria-label="The wall of shoes"
    on.mount={await animate(element)}
    on.pointerdown={pointers.press(event)}
    on.mousedown={pointers.count_click(event)}
    on.pointermove={pointers.move(event)}
    on.pointerup={pointers.release(event)}
    on.pointercancel={pointers.cancel(event)}
    on.pointerleave={pointers.leave_wall(event)}
    on.keydown.enter={keys.press_enter(event)}
    on.wheel={pointers.turn_wheel(event)}
  ></canvas>
}

// The picture is only painted again when the lighting or one of these has changed.
data Sight { size: Point, glass: Lens, held: Slot, is_moving: Bool, refusals: List<Refusal> }

fn animate(canvas: HTMLCanvasElement) {
  pen = canvas.get_context("2d", alpha: false) else return
  canvas.on_contextrestored(_ => @is_wiped = true)
  var lighting = Lighting(hints.looks)
  var picture = Mural(shop.shelves, lighting.looks, fit(canvas))
  var painted: Sight? = none, last_frame: F64? = none, seconds = 0.0
  loop {
    clerk.advance(seconds)

    // With the lamp out or the switch off, not even the last of the dimming may linger.
    var relit = if hints.is_dimming { List<Slot>() } else { lighting.undim() }
    relit += lighting.spread(hints.looks, clerk.glass.focus, seconds)
    picture.repaint(shop.shelves, lighting.looks, relit)

    sight = look_at(canvas)
    if @is_wiped or not picture.suits(sight.size) {
      picture = Mural(shop.shelves, lighting.looks, sight.size)
      painted = none
      @is_wiped = false
    }

    if painted != sight or not relit.is_empty() { paint(pen, sight, picture, lighting.looks) }
    painted = sight

    now = await Window.next_frame()
    seconds = seconds_between(last_frame else now, now)
    last_frame = now
  }
}

// For someone who has asked for less motion, each frame is long enough to finish any animation.
fn seconds_between(earlier: F64, later: F64) -> F64 {
  if Window.matches_media("(prefers-reduced-motion: reduce)") { return 10.0 }
  (later - earlier) / 1000.0
}

fn look_at(canvas: HTMLCanvasElement) -> Sight {
  Sight {
    size: fit(canvas),
    glass: clerk.glass,
    held: clerk.held,
    is_moving: clerk.is_moving,
    refusals: shop.search.refusals,
  }
}

fn paint(pen: Pen, sight: Sight, picture: Mural, looks: [Look]) {
  Sight { size, glass, held, is_moving, .. } = sight
  mesh = clerk.mesh
  wall_art.paint_wall(pen, Scene {
    shelves: shop.shelves,
    picture,
    looks,
    glass,
    mesh,
    size,
    is_moving,
  })

  // Words and marks are sized in the page's pixels, so that they're as legible on any screen.
  page_size = size / density()
  marks = lay_out(pen, page_size)

  pen.save()
  in_page_pixels(pen, () => mark_art.mask_rings(pen, marks, page_size))
  ladder_art.paint_ladder(pen, glass.center().times(size), size)
  pen.restore()
  ladder_art.paint_frame(pen, mesh.outline(held).scaled(size), size)

  in_page_pixels(pen, () => {
    label_art.paint_signs(pen, marks, page_size)
    mark_art.paint_rings(pen, marks)
    mark_art.paint_numbers(pen, marks)
    label_art.paint_remark(pen, marks)
  })
}

fn in_page_pixels(pen: Pen, draw: fn()) {
  pen.scale(density(), density())
  draw()
  pen.reset_transform()
}

// The pen is only for measuring words.
fn lay_out(pen: Pen, size: Point) -> Layout {
  (mesh, refusals) = (clerk.mesh, shop.search.refusals)
  rings = mark_art.rings_for(hints.marked_places(), mesh, size)

  // A pair may have been refused before its place was known to be empty.
  refused = if clerk.is_at_gap { none } else { refusals.first_where(it => it.place == clerk.held) }
  remark = refused.map(refusal => {
    label_art.remark_label(pen, refusal.said.words(), mesh.outline(clerk.held).scaled(size), size)
  })

  signs = label_art.sign_labels(pen, shop.signs, mesh, clerk.glass.center(), size)
  Layout(rings, remark, mark_art.numbers_for(refusals, mesh, size), signs, size)
}

// Gives the canvas a pixel for each of the screen's, and returns its size in those.
fn fit(canvas: HTMLCanvasElement) -> Point {
  width = (F64(canvas.client_width) * density()).to_int_clamped(1, 8192)
  height = (F64(canvas.client_height) * density()).to_int_clamped(1, 8192)
  if canvas.width != width { canvas.width = width }
  if canvas.height != height { canvas.height = height }
  point.at(F64(width), F64(height))
}

fn density() -> F64 { min(window.device_pixel_ratio, 2.0) }
