// What happens when the wall moves or changes size under a mouse that's lying still.
import random
import test_tabs { BrowserTab, css }
import ./helpers {
  at, canvas, go_to, kept_day, kept_visit, mesh_on, open_kept, pixel, point_mouse, points, remarks,
  settle, slot_in_hand,
}
import ./point { Point }
import ./slot { Slot }

with test_tabs

fn asks_for_click(tab: BrowserTab) -> Bool { tab.is_visible("Click to offer this pair") }

// Rests the mouse on a spot of the wall, and returns where that is in the window.
fn rest_mouse(tab: BrowserTab, spot: Point) -> Point {
  point_mouse(tab, spot)
  box = tab.bounding_box(canvas)
  point.at(box.x, box.y) + pixel(tab, spot)
}

// How far across and down the wall a point of the window is.
fn spot_under(tab: BrowserTab, mouse: Point) -> Point {
  box = tab.bounding_box(canvas)
  point.at((mouse.x - box.x) / box.width, (mouse.y - box.y) / box.height)
}

// Clicks without moving, and says whether the saved game then has this as its only refusal.
fn click_offers(tab: BrowserTab, place: Slot) -> Bool {
  tab.pointer_down()
  tab.pointer_up()
  (tab.stored(:local, "search") else "").contains("\"refused\":[{place}]")
}

test "after a scroll, the counter shows the pair that's now under the mouse, and a click offers it" {
  set_time_limit(3m)
  tab = open_kept(kept_day(), width: 960, height: 1000)
  go_to(tab, at(85, 89))
  settle()
  mesh = mesh_on(at(85, 89))
  mouse = rest_mouse(tab, mesh.outline(at(85, 89)).middle())
  expect slot_in_hand(tab) == at(85, 89)

  tab.press(each("pagedown", "space"))
  settle()
  under = mesh.place_under(spot_under(tab, mouse)) else panic("the mouse is still on the wall")
  expect under != at(85, 89) and slot_in_hand(tab) == under
  expect asks_for_click(tab) and points(tab) == 15 and click_offers(tab, under)
}

test "after a resize, the counter shows the pair that's now under the mouse, and a click offers it" {
  set_time_limit(2m)
  tab = open_kept(kept_day(), width: 1366, height: 650)
  _ = rest_mouse(tab, mesh_on(at(51, 51)).outline(at(51, 51)).middle())
  tab.resize(1366, 768)
  settle()
  expect slot_in_hand(tab) == at(50, 51)
  expect asks_for_click(tab) and points(tab) == 15 and click_offers(tab, at(50, 51))
}

type Shift = scroll_down | scroll_up | resize | shrink | day_panel | no_day_panel

// Returns the size of the window afterwards.
fn shift_wall(tab: BrowserTab, how: Shift, size: (Int, Int), edit rng: random.Rng) -> (Int, Int) {
  var (width, height) = size
  match how {
    :scroll_down => tab.press("pagedown")
    :scroll_up => tab.press("pageup")
    :resize => (width, height) = (500 + rng.below(800), 600 + rng.below(300))
    :shrink => (width, height) = (320 + rng.below(300), 400 + rng.below(200))
    :day_panel => tab.store(:local, "search", kept_day())
    :no_day_panel => tab.store(:local, "search", kept_visit())
  }

  if (width, height) != size { tab.resize(width, height) }
  settle()
  (width, height)
}

// So narrow a window opens with the strongest glass. The mouse is too near its middle to tow it.
test "however the wall shifts, the counter asks for a click just on the pair under the mouse" {
  set_time_limit(4m)
  var rng = random.new(each(1, 2))
  var size = (600, 700), times_off = 0, times_back = 0, was_off = false
  (tab, mesh) = (open_kept(kept_visit(), width: size.0, height: size.1), mesh_on(5050, power: 14.0))
  mouse = rest_mouse(tab, point.at(0.42 + 0.16 * rng.float(), 0.42 + 0.16 * rng.float()))
  for _ in 0..3 {
    var shifts: List<Shift> = Shift.all
    rng.shuffle(edit shifts)
    for how in shifts {
      size = shift_wall(tab, how, size, edit rng)
      is_in_window = mouse.x < F64(size.0) and mouse.y < F64(size.1)
      under = if is_in_window { mesh.place_under(spot_under(tab, mouse)) } else { none }
      asked_for = if asks_for_click(tab) { some(slot_in_hand(tab)) } else { none }
      expect (how, asked_for) == (how, under) and remarks(tab).is_empty()
      if under is none { times_off += 1 } else if was_off { times_back += 1 }
      was_off = under is none
    }
  }

  expect times_off > 0 and times_back > 0
}

test "a click that comes before the counter has caught up offers the pair that it still shows" {
  set_time_limit(2m)
  tab = open_kept(kept_day(), width: 960, height: 1000)
  _ = rest_mouse(tab, mesh_on(5050).outline(5050).middle())
  if each(false, true) { tab.press("pagedown") } else { tab.resize(900, 1200) }
  expect asks_for_click(tab) and click_offers(tab, slot_in_hand(tab))
}

test "when the browser zooms, the mouse is still at the same point of the screen" {
  set_time_limit(2m)
  tab = open_kept(kept_visit(), width: 1280, height: 800)
  mouse = rest_mouse(tab, mesh_on(5050).outline(5151).middle())
  tab.resize(1024, 640, pixel_ratio: 1.25)
  settle()
  expect asks_for_click(tab)
  expect mesh_on(5050).place_under(spot_under(tab, mouse / 1.25)) == slot_in_hand(tab)
}

test "a resize under a still mouse takes no pair from the keys, and none through a dialog" {
  set_time_limit(2m)
  tab = open_kept(kept_visit(), width: 960, height: 1000)
  _ = rest_mouse(tab, point.at(0.5, 0.5))
  tab.press("shift+right")
  chosen = slot_in_hand(tab)
  if each(false, true) {
    tab.click("How to play")
    settle()
    tab.hover(css("dialog ol"))
  }

  tab.resize(900, 950)
  settle()
  expect slot_in_hand(tab) == chosen and not asks_for_click(tab)
}

test "the counter doesn't ask for a click once the wall has gone from under a button that's down" {
  set_time_limit(2m)
  tab = open_kept(kept_day(), width: 960, height: 1000)
  _ = rest_mouse(tab, point.at(0.5, 0.97))
  tab.pointer_down()
  expect asks_for_click(tab)
  tab.press("pagedown")
  settle()
  expect not asks_for_click(tab)
}
