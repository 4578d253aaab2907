// What happens to the clerk's place when the mouse goes from the wall to the counter.
import random
import test_tabs { BrowserTab, css }
import ./helpers {
  at, canvas, kept_visit, mesh_on, offer_each, open_kept, place_in_hand, point_mouse, remarks,
  settle, slot_in_hand,
}
import ./point { Point }

with test_tabs

fn pass_over(tab: BrowserTab, spot: Point) {
  point_mouse(tab, spot)
  settle()
}

test "after the mouse has crossed the wall, the nearest pair is measured from the last offer" {
  set_time_limit(2m)
  tab = open_kept(kept_visit(), width: 1440, height: 900)
  offer_each(tab, [at(51, 21)])
  pass_over(tab, point.at(0.99, 0.5))
  expect place_in_hand(tab) == "Shelf 51, place 100"
  tab.hover("Go to the nearest")
  expect place_in_hand(tab) == "Shelf 51, place 21" and remarks(tab).size == 1

  tab.click("Go to the nearest")
  expect place_in_hand(tab) == "Shelf 58, place 18"
  pass_over(tab, point.at(0.8, 0.2))
  expect place_in_hand(tab) != "Shelf 58, place 18"
  tab.hover(css(".bubble"))
  expect place_in_hand(tab) == "Shelf 58, place 18"
}

type Choice = opening | click | enter | arrow | nearest_key | tap | slide | nearest | listed | offer

// Chooses a pair in this way, and returns its place.
fn choose(tab: BrowserTab, how: Choice, spot: Point) -> Int {
  if how is :enter | :arrow | :nearest_key | :tap | :slide { pass_over(tab, spot) }
  match how {
    :opening => {}
    :click => {
      // The wall glides on, so another pair may be in hand by the time that this one is offered.
      point_mouse(tab, spot)
      tab.pointer_down()
      pressed = slot_in_hand(tab)
      settle()
      tab.pointer_up()
      return pressed
    }
    :enter => tab.press_in(canvas, "enter")
    :arrow => tab.press("left")
    :nearest_key => tab.press("n")
    :tap => tab.tap(canvas)
    :slide => {
      tab.finger_down(canvas, 100.0, 100.0)
      tab.finger_move(canvas, 200.0, 160.0)
      tab.cancel_touch()
    }
    :nearest => tab.click("Go to the nearest")
    :listed => tab.click(css(".refusals li:last-child button"))
    :offer => tab.click("Offer this pair")
  }

  slot_in_hand(tab)
}

fn any_spot(edit rng: random.Rng) -> Point {
  point.at(0.02 + 0.96 * rng.float(), 0.02 + 0.96 * rng.float())
}

test "however a pair was chosen, any path of the mouse to any part of the counter comes back to it" {
  set_time_limit(4m)

  // In an upright window, the counter is above and below the wall.
  width = each(1100, 600)
  tab = open_kept(kept_visit(), width: width, height: 900)
  var rng = random.new(width)
  parts = ["h1", ".bubble", ".place", ".gauges", ".tally p"]
  for how in Choice.all {
    chosen = choose(tab, how, any_spot(edit rng))
    said = remarks(tab)
    for _ in 0..=rng.below(3) { pass_over(tab, any_spot(edit rng)) }
    tab.press("+")
    expect slot_in_hand(tab) != chosen
    tab.hover(css(parts[rng.below(parts.size)]))
    expect (how, slot_in_hand(tab)) == (how, chosen) and remarks(tab) == said
  }
}

test "reaching the counter takes the glass, at its new strength, to the pair that the page opened on" {
  set_time_limit(2m)
  tab = open_kept(kept_visit())
  offer_each(tab, [at(51, 21)])
  tab.reload()
  pass_over(tab, point.at(0.9, 0.1))
  for _ in 0..6 { tab.press("-") }
  tab.hover(css(".bubble"))
  settle()
  point_mouse(tab, mesh_on(at(51, 21), power: 3.0).outline(at(51, 25)).middle())
  expect place_in_hand(tab) == "Shelf 51, place 25"
}

test "in an upright window, the bare cloth beside the counter's parts is the counter too" {
  set_time_limit(2m)
  tab = open_kept(kept_visit(), width: 800, height: 900)
  pass_over(tab, point.at(0.1, 0.1))
  tab.point_at(css(".shop"), 20.0, 60.0)
  expect place_in_hand(tab) == "Shelf 51, place 51"
}

test "a mouse that's dragged onto the counter and let go there takes the glass back" {
  set_time_limit(2m)
  tab = open_kept(kept_visit())
  pass_over(tab, point.at(0.8, 0.5))
  tab.pointer_down()
  pass_over(tab, point.at(1.2, 0.5))
  tab.pointer_up()
  settle()
  expect place_in_hand(tab) == "Shelf 51, place 51" and remarks(tab).is_empty()
}

test "the glass stays if the mouse only leaves the wall, even when a finger touches the counter" {
  set_time_limit(2m)
  tab = open_kept(kept_visit())
  pass_over(tab, point.at(0.1, 0.1))
  passed = place_in_hand(tab)
  tab.point_at(css(".cabinet"), 1.0, 1.0)
  settle()
  tab.tap("Offer this pair")
  expect place_in_hand(tab) == passed

  tab.hover(css(".bubble"))
  expect place_in_hand(tab) == passed and remarks(tab).size == 1
}
