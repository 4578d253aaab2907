// The canvas that shows the wall.
import browser
import ./fisheye { Mesh }
import ./lens { Lens }
import ./mural { Mural }
import ./point { Point }
import ./shop
import ./wall_art { Scene }

pub view Stage() {
  <canvas
    id="wall"
    role="img"
    aria-label="The wall of shoes"
    on.mount={await animate(element)}
  ></canvas>
}

fn animate(canvas: HTMLCanvasElement) {
  pen = canvas.get_context("2d", alpha: false) else return
  var size = fit(canvas)
  var picture = Mural(shop.shelves, size.x / size.y)
  var painted: Point? = none
  glass = Lens { focus: point.at(50.5, 50.5), power: 10.0 }
  mesh = Mesh(glass)
  loop {
    size = fit(canvas)
    if not picture.suits(size.x / size.y) { picture = Mural(shop.shelves, size.x / size.y) }
    if painted != size {
      wall_art.paint_wall(pen, Scene { shelves: shop.shelves, picture, glass, mesh, size })
      painted = size
    }

    _ = await Window.next_frame()
  }
}

// Gives the canvas a pixel for each of the screen's, and returns its size in those.
fn fit(canvas: HTMLCanvasElement) -> Point {
  density = min(window.device_pixel_ratio, 2.0)
  width = (F64(canvas.client_width) * density).to_int_clamped(1, 8192)
  height = (F64(canvas.client_height) * density).to_int_clamped(1, 8192)
  if canvas.width != width { canvas.width = width }
  if canvas.height != height { canvas.height = height }
  point.at(F64(width), F64(height))
}
