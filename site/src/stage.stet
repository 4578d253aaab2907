// The canvas that shows the wall.
import browser
import ./clerk
import ./label_art
import ./ladder_art
import ./lens { Lens }
import ./mural { Mural }
import ./point { Point }
import ./shoe_art { Pen }
import ./shop
import ./slot { Slot }
import ./wall_art { Scene }

pub view Stage() {
  <canvas
    id="wall"
    role="application"
    tabindex="0"
    autofocus
    aria-label="The wall of shoes"
    on.mount={await animate(element)}
    on.pointerdown={clerk.press(event)}
    on.pointermove={clerk.move(event)}
    on.pointerup={if clerk.release(event) is some(place) { shop.offer(place) }}
    on.pointercancel={clerk.cancel(event)}
    on.pointerleave={clerk.leave()}
    on.keydown.enter.prevent={if not event.repeat { shop.offer(clerk.held) }}
    on.wheel={clerk.turn_wheel(event)}
  ></canvas>
}

// The picture is only painted again when one of these has changed.
data Sight { size: Point, glass: Lens, held: Slot, is_moving: Bool }

fn animate(canvas: HTMLCanvasElement) {
  pen = canvas.get_context("2d", alpha: false) else return
  var picture = Mural(shop.shelves, fit(canvas))
  var painted: Sight? = none, last_frame: F64? = none
  loop {
    sight = Sight {
      size: fit(canvas),
      glass: clerk.glass,
      held: clerk.held,
      is_moving: clerk.is_moving,
    }

    if not picture.suits(sight.size) { picture = Mural(shop.shelves, sight.size) }
    if painted != sight { paint(pen, sight, picture) }
    painted = sight

    // A hidden tab gets no frames, so a long gap counts as a short one.
    now = await Window.next_frame()
    clerk.advance(min(now - (last_frame else now), 100.0) / 1000.0)
    last_frame = now
  }
}

fn paint(pen: Pen, sight: Sight, picture: Mural) {
  Sight { size, glass, held, is_moving } = sight
  wall_art.paint_wall(pen, Scene {
    shelves: shop.shelves,
    picture,
    glass,
    mesh: clerk.mesh,
    size,
    is_moving,
  })

  ladder_art.paint_ladder(pen, glass.center().times(size), size)
  ladder_art.paint_frame(pen, clerk.mesh.outline(held).scaled(size), size)

  // Words are sized in the page's pixels, so that they're as legible on any screen.
  pen.scale(density(), density())
  label_art.paint_signs(pen, shop.signs, clerk.mesh, glass.center(), size / density())
  pen.reset_transform()
}

// Gives the canvas a pixel for each of the screen's, and returns its size in those.
fn fit(canvas: HTMLCanvasElement) -> Point {
  width = (F64(canvas.client_width) * density()).to_int_clamped(1, 8192)
  height = (F64(canvas.client_height) * density()).to_int_clamped(1, 8192)
  if canvas.width != width { canvas.width = width }
  if canvas.height != height { canvas.height = height }
  point.at(F64(width), F64(height))
}

fn density() -> F64 { min(window.device_pixel_ratio, 2.0) }
