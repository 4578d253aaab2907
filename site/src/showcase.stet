// A picture of one pair, by itself.
import browser
import ./kind
import ./lighting { Look }
import ./niche { Space }
import ./point
import ./shoe { Shoe }

// With no pair, it's a picture of an empty place. `width` is in the canvas's own pixels. The style
// sheet says how large it's shown.
pub view Showcase(pair: Shoe?, width: Int) {
  <canvas
    class="showcase"
    key={pair}
    width={width}
    height={width * 5 / 6}
    role="img"
    aria-label={pair.map(kind.describe) else "An empty place"}
    on.mount={keep_painted(element, pair)}
  ></canvas>
}

// A browser may wipe its canvases, as when its GPU is reset.
fn keep_painted(canvas: HTMLCanvasElement, pair: Shoe?) {
  canvas.on_contextrestored(_ => paint(canvas, pair))
  paint(canvas, pair)
}

fn paint(canvas: HTMLCanvasElement, pair: Shoe?) {
  pen = canvas.get_context("2d") else return
  size = point.at(F64(canvas.width), F64(canvas.height))
  niche.paint(pen, pair, Look {}, Space.flat(size), it => niche.paint_shoes(pen, it, size, :fine))
}
