// What happens when the wall moves or changes size under a mouse that's lying still.
import test_tabs { BrowserTab }
import ./helpers {
  at, canvas, go_to, mesh_on, open_day, pixel, point_mouse, points, settle, slot_in_hand,
}
import ./point { Point }
import ./slot { Slot }

with test_tabs

fn asks_for_click(tab: BrowserTab) -> Bool { tab.is_visible("Click to offer this pair") }

// Rests the mouse on a spot of the wall, and returns where that is in the window.
fn rest_mouse(tab: BrowserTab, spot: Point) -> Point {
  point_mouse(tab, spot)
  box = tab.bounding_box(canvas)
  point.at(box.x, box.y) + pixel(tab, spot)
}

// How far across and down the wall a point of the window is.
fn spot_under(tab: BrowserTab, mouse: Point) -> Point {
  box = tab.bounding_box(canvas)
  point.at((mouse.x - box.x) / box.width, (mouse.y - box.y) / box.height)
}

// Clicks without moving, and says whether the saved game then has this as its only refusal.
fn click_offers(tab: BrowserTab, place: Slot) -> Bool {
  tab.pointer_down()
  tab.pointer_up()
  (tab.stored(:local, "search") else "").contains("\"refused\":[{place}]")
}

test "after a scroll, the counter shows the pair that's now under the mouse, and a click offers it" {
  set_time_limit(3m)
  tab = open_day(width: 960, height: 1000)
  go_to(tab, at(85, 89))
  settle()
  mesh = mesh_on(at(85, 89))
  mouse = rest_mouse(tab, mesh.outline(at(85, 89)).middle())
  expect slot_in_hand(tab) == at(85, 89)

  tab.press(each("pagedown", "space"))
  settle()
  under = mesh.place_under(spot_under(tab, mouse)) else panic("the mouse is still on the wall")
  expect under != at(85, 89) and slot_in_hand(tab) == under
  expect asks_for_click(tab) and points(tab) == 15 and click_offers(tab, under)
}

test "so it does after a resize" {
  set_time_limit(2m)
  tab = open_day(width: 1366, height: 650)
  _ = rest_mouse(tab, mesh_on(at(51, 51)).outline(at(51, 51)).middle())
  tab.resize(1366, 768)
  settle()
  expect slot_in_hand(tab) == at(50, 51)
  expect asks_for_click(tab) and points(tab) == 15 and click_offers(tab, at(50, 51))
}
