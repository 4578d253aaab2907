import test_tabs { css, open_tab, wait }
import ./dyes
import ./wall { Wall }

with test_tabs

const canvas = css("#wall")

test "the middle of the picture shows the middle of the wall" {
  tab = open_tab("/")
  wait(100ms)
  box = tab.bounding_box(canvas)
  behind = tab.color_at(canvas, box.width * 0.535, box.height * 0.48)
  expect "#{behind.r.hex(2)}{behind.g.hex(2)}{behind.b.hex(2)}"
    == dyes.of(Wall(1).at(5050).color).niche
}
