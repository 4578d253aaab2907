import test_tabs { BrowserTab, css, wait }
import ./dyes
import ./helpers {
  backdrop, canvas, color_at, has_number, mesh_on, open_shop, pixel, place_in_hand, point_mouse,
  settle, within,
}
import ./kind
import ./wall { Wall }

with test_tabs

fn green_of(color: Str) -> Int { color[3..5].parse_digits(16) else panic("a color is in hex") }

fn touch(tab: BrowserTab, spot: Point) {
  Point { x, y } = pixel(tab, spot)
  tab.finger_down(canvas, x, y)
}

test "the arrow keys roll the ladder, and the glass shows the pairs that are there, in order" {
  set_time_limit(2m)
  tab = open_shop()
  expect place_in_hand(tab) == "Shelf 51, place 51"
  for key in ["shift+left", "left", "shift+down", "up", "up", "right", "right"] { tab.press(key) }
  expect place_in_hand(tab) == "Shelf 59, place 42"
  settle()

  (shelves, mesh) = (Wall(wall.shop_seed), mesh_on(5841))
  expect tab.texts(css(".ticket h2")) == [kind.describe(shelves.at(5841))]
  for place in [5740, 5741, 5742, 5839, 5840, 5841, 5842, 5843, 5940, 5941, 5942] {
    expect color_at(tab, backdrop(mesh, place)) == dyes.of(shelves.at(place).color).niche
  }
}

test "a boot is drawn in its own leather, under the glass and on the counter" {
  set_time_limit(2m)
  tab = open_shop()
  for _ in 0..4 { tab.press("shift+up") }
  settle()
  boot = Wall(wall.shop_seed).at(1050)
  expect boot.height >= 7 and boot.openness <= 1

  // This much of the way across and down a place is on the leg of a tall boot.
  leg = point.at(0.22, 0.45)
  leather = dyes.of(boot.color).leather
  expect color_at(tab, within(mesh_on(1050), 1050, leg)) == leather
  expect color_at(tab, leg, target: css(".in-hand canvas")) == leather

  // Nine shelves down, the boots are copied from the mural, and are too blurred for an exact color.
  far_leg = within(mesh_on(1050), 1952, point.at(0.3, 0.45))
  far_leather = dyes.of(Wall(wall.shop_seed).at(1952).color).leather
  expect (green_of(color_at(tab, far_leg)) - green_of(far_leather)).abs() < 30
}

test "on a screen of high density, the canvas has its pixels and everything is in the same place" {
  set_time_limit(2m)
  tab = open_shop()
  tab.set_frame_rate(2)
  tab.resize(1280, 800, pixel_ratio: 2.0)
  settle()
  (shelves, mesh) = (Wall(wall.shop_seed), mesh_on(5050))
  expect tab.attribute(canvas, "width") == "1784" and tab.attribute(canvas, "height") == "1560"
  for place in [4949, 4950, 4951, 5048, 5049, 5051, 5052, 5149, 5150, 5151] {
    expect color_at(tab, backdrop(mesh, place)) == dyes.of(shelves.at(place).color).niche
  }

  point_mouse(tab, mesh.outline(5149).middle())
  tab.pointer_down()
  tab.pointer_up()
  settle()
  expect place_in_hand(tab) == "Shelf 52, place 50" and has_number(tab, mesh, 5149)
}

test "for someone who has asked for less motion, the glass arrives in one frame" {
  set_time_limit(2m)
  tab = open_shop()
  tab.set_reduced_motion(true)
  for _ in 0..4 { tab.press("shift+up") }
  wait(100ms)
  (shelves, mesh) = (Wall(wall.shop_seed), mesh_on(1050))
  expect color_at(tab, within(mesh, 1050, point.at(0.22, 0.45)))
    == dyes.of(shelves.at(1050).color).leather
  point_mouse(tab, mesh.outline(1151).middle())
  expect place_in_hand(tab) == "Shelf 12, place 52"
}

test "a refused pair's number stays on that pair as the glass moves away" {
  set_time_limit(2m)
  tab = open_shop()
  tab.press("enter")
  tab.press("left")
  tab.press("up")
  settle()
  expect has_number(tab, mesh_on(4949), 5050)
}

test "near the middle of the glass, the mouse picks among pairs that hold still" {
  set_time_limit(2m)
  tab = open_shop()
  point_mouse(tab, mesh_on(5050).outline(4952).middle())
  settle()
  expect place_in_hand(tab) == "Shelf 50, place 53"
  point_mouse(tab, mesh_on(5050).outline(5149).middle())
  settle()
  expect place_in_hand(tab) == "Shelf 52, place 50"
}

test "the mouse tows the glass as far as the corner" {
  set_time_limit(2m)
  tab = open_shop()
  point_mouse(tab, point.at(0.98, 0.02))
  settle()
  expect place_in_hand(tab) == "Shelf 1, place 100"
}

test "a resting mouse doesn't take the pair back from the keys" {
  set_time_limit(2m)
  tab = open_shop()
  point_mouse(tab, point.at(0.5, 0.5))
  tab.press("shift+right")
  settle()
  expect place_in_hand(tab) == "Shelf 51, place 61"
}

test "the minus key weakens the glass" {
  set_time_limit(2m)
  tab = open_shop()
  for _ in 0..6 { tab.press("-") }
  settle()
  point_mouse(tab, mesh_on(5050, power: 3.0).outline(5054).middle())
  expect place_in_hand(tab) == "Shelf 51, place 55"
}

test "the plus key strengthens the glass, whether or not it's typed with Shift" {
  set_time_limit(2m)
  tab = open_shop()
  has_shift = each(true, false)
  for _ in 0..2 {
    if has_shift {
      tab.press("shift+=")
    } else {
      tab.key_down("+")
      tab.key_up("+")
    }
  }

  settle()
  point_mouse(tab, within(mesh_on(5050, power: 14.0), 5051, point.at(0.95, 0.5)))
  expect place_in_hand(tab) == "Shelf 51, place 52"
}

test "the wheel and a pinch each weaken the glass" {
  set_time_limit(2m)
  tab = open_shop()
  if each(true, false) {
    for _ in 0..12 { tab.scroll_by(canvas, 0.0, 100.0) }
  } else {
    tab.finger_down(canvas, 100.0, 300.0)
    tab.finger_down(canvas, 700.0, 300.0, finger: 2)
    tab.finger_move(canvas, 160.0, 300.0, finger: 2)
    tab.finger_up(finger: 2)
    tab.finger_up()
  }

  settle()
  point_mouse(tab, mesh_on(5050, power: 3.0).outline(5054).middle())
  expect place_in_hand(tab) == "Shelf 51, place 55"
}

test "a tap rolls the ladder to the pair that was touched" {
  set_time_limit(2m)
  tab = open_shop()
  touch(tab, mesh_on(5050).outline(5153).middle())
  tab.finger_up()
  settle()
  expect place_in_hand(tab) == "Shelf 52, place 54"
}

test "a finger slides the glass, and the next tap works after the drag is interrupted" {
  set_time_limit(2m)
  tab = open_shop()
  touch(tab, point.at(0.2, 0.8))
  Point { x, y } = pixel(tab, point.at(0.9, 0.8))
  tab.finger_move(canvas, x, y)
  tab.cancel_touch()
  settle()
  expect place_in_hand(tab) == "Shelf 51, place 100"

  touch(tab, mesh_on(5099).outline(5098).middle())
  tab.finger_up()
  expect place_in_hand(tab) == "Shelf 51, place 99"
}
