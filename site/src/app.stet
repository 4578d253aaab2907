import browser
import ./point
import ./shoe_art
import ./wall { Wall }

fn paint_samples(canvas: HTMLCanvasElement) {
  pen = canvas.get_context("2d") else return
  shelves = Wall(1)
  for i in 0..8 {
    foot = point.at(F64(i) * 150.0 + 75.0, 148.0)
    shoe_art.paint_pair(pen, shelves.at(i * 1313), foot, point.at(140.0, 140.0), :fine)
  }
}

view Page() {
  <canvas width="1200" height="150" on.mount={paint_samples(element)}></canvas>
}
