import test_tabs { BrowserTab, TestColor, css, open_tab, wait }
import ./point { Point }

pub const canvas = css("#wall")

// Without a GPU each frame is slow, so the tests have few of them.
pub fn open_shop() -> BrowserTab {
  tab = open_tab("/")
  tab.set_frame_rate(10)
  wait(200ms)
  tab
}

// Long enough for the glass to come to rest.
pub fn settle() { wait(1s) }

// The pixel of the canvas that's this share of the way across and down it.
pub fn pixel(tab: BrowserTab, spot: Point) -> Point {
  box = tab.bounding_box(canvas)
  spot.times(point.at(box.width, box.height))
}

pub fn point_mouse(tab: BrowserTab, spot: Point) {
  Point { x, y } = pixel(tab, spot)
  tab.point_at(canvas, x, y)
}

pub fn color_at(tab: BrowserTab, spot: Point) -> Text {
  Point { x, y } = pixel(tab, spot)
  TestColor { r, g, b, .. } = tab.color_at(canvas, x, y)
  "#{r.hex(2)}{g.hex(2)}{b.hex(2)}"
}

pub fn place_in_hand(tab: BrowserTab) -> Text { tab.texts(css(".place")).join("") }
