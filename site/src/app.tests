import test_tabs { css, open_blank_tab, role, wait }
import ./helpers {
  canvas, customer_name, go_to, make_sale, mesh_on, open_shop, place_in_hand, point_mouse, remarks,
  settle, speech,
}
import ./point
import ./shoe { Shoe }
import ./wall { Wall }

with test_tabs

// What a customer should say, worked out without the code that has her say it.
fn expected_remark(offered: Shoe, wanted: Shoe) -> Text {
  differences = [
    (wanted.height - offered.height, "#shorter on the leg", "#taller on the leg"),
    (wanted.openness - offered.openness, "#more closed in", "#more open"),
    (wanted.heel - offered.heel, "a #lower heel", "a #higher heel"),
    (wanted.color - offered.color, "a #paler color", "a #darker color"),
    (wanted.sole - offered.sole, "a #thinner sole", "a #thicker sole"),
    (wanted.toe - offered.toe, "a #rounder toe", "a #pointier toe"),
  ]

  (steps, less, more) = differences.sorted_by(row => -row.0.abs())[0]
  adverb = if steps.abs() == 1 { "slightly " } else if steps.abs() >= 4 { "much " } else { "" }
  (if steps < 0 { less } else { more }).replace("#", adverb)
}

test "every remark on the way to a sale was the biggest difference from the pair that's bought" {
  set_time_limit(2m)
  tab = open_shop()
  shelves = Wall(wall.shop_seed)
  for _ in 0..2 {
    expect remarks(tab).is_empty() and speech(tab).contains("Show me any pair")
    served = customer_name(tab)
    offered = make_sale(tab).map(place => shelves.at(place))
    bought = offered[offered.size - 1]
    expect offered.size > 2
    expect remarks(tab) == offered[..offered.size - 1].map(pair => expected_remark(pair, bought))

    tab.click("Next customer")
    expect customer_name(tab) != served
  }
}

test "each customer wants a pair of their own, and not the last one's or a fixed one" {
  set_time_limit(3m)
  tab = open_shop()
  tab.set_frame_rate(2)
  var bought = List<Int>()
  for _ in 0..4 {
    bought.push(make_sale(tab).last() else panic("a sale takes an offer"))
    tab.click("Next customer")
  }

  expect Set.of(bought).size == 4
}

test "a click offers the pair under the mouse, and a second click on it costs nothing" {
  set_time_limit(2m)
  tab = open_shop()
  point_mouse(tab, mesh_on(5050).outline(4949).middle())
  expect tab.is_visible("Click to offer this pair")
  tab.pointer_down()
  tab.pointer_up()
  [said] = remarks(tab) else panic("there should be one remark")
  expect speech(tab).ends_with("{said}.") and not speech(tab).starts_with("You’ve shown me those.")

  tab.pointer_down()
  tab.pointer_up()
  expect remarks(tab) == [said] and speech(tab).starts_with("You’ve shown me those.")

  tab.press("shift+down")
  tab.click(css(".refusals button"))
  expect place_in_hand(tab) == "Shelf 50, place 50"
}

test "a click after the keys have moved the glass puts the pair that it offers on the counter" {
  set_time_limit(2m)
  tab = open_shop()
  point_mouse(tab, mesh_on(6050).outline(5951).middle())
  go_to(tab, 6050)
  settle()
  tab.pointer_down()
  tab.pointer_up()
  expect remarks(tab).size == 1 and place_in_hand(tab) == "Shelf 60, place 52"
}

test "a click on a gliding wall offers the pair that the button went down on" {
  set_time_limit(2m)
  tab = open_shop()
  point_mouse(tab, mesh_on(5050).outline(5070).middle())
  tab.pointer_down()
  pressed = place_in_hand(tab)
  settle()
  expect place_in_hand(tab) != pressed
  tab.pointer_up()
  tab.click(css(".refusals button"))
  expect place_in_hand(tab) == pressed
}

test "the second half of a double click is never an offer, whatever the first half landed on" {
  set_time_limit(2m)
  tab = open_shop()
  tab.set_frame_rate(2)
  for label in tab.texts(css(".counter button.small")) { tab.double_click(label) }
  expect remarks(tab).is_empty()

  // This is outside the dialog, and over the wall.
  tab.click("How to play")
  wait(1s)
  tab.point_at(role(:dialog), -100.0, 200.0)
  tab.double_click(role(:dialog))
  expect not tab.is_visible(role(:dialog)) and remarks(tab).is_empty()

  // A gliding wall could bring another pair under the second click. The page's clock stands still
  // between these two, so here it would be the same pair.
  wait(1s)
  point_mouse(tab, point.at(0.9, 0.5))
  tab.double_click(canvas)
  expect remarks(tab).size == 1 and not speech(tab).starts_with("You’ve shown me those.")
}

test "a drag, a right click and a tap offer nothing, and the button does" {
  set_time_limit(2m)
  tab = open_shop()
  point_mouse(tab, point.at(0.5, 0.5))
  tab.pointer_down()
  point_mouse(tab, point.at(0.6, 0.5))
  tab.pointer_up()
  tab.right_click(canvas)
  tab.tap(canvas)
  expect remarks(tab).is_empty()
  tab.tap("Offer this pair")
  expect remarks(tab).size == 1
}

test "nothing more is offered once the pair is sold" {
  set_time_limit(2m)
  tab = open_shop()
  refusal_count = make_sale(tab).size - 1
  thanks = speech(tab)
  tab.press("shift+up")
  tab.press("enter")
  expect remarks(tab).size == refusal_count and speech(tab) == thanks
}

test "on a phone, the customer, the whole wall and the button are all on the screen" {
  set_time_limit(2m)
  tab = open_blank_tab()
  tab.add_touch_screen()
  tab.resize(375, 700)
  tab.visit("/")
  (bubble, picture) = (tab.bounding_box(css(".bubble")), tab.bounding_box(canvas))
  button = tab.bounding_box("Offer this pair")
  expect 0.0 < bubble.y and bubble.y + bubble.height < picture.y and picture.width > 350.0
  expect picture.y + picture.height < button.y and button.y + button.height <= 700.0
  expect not tab.overflows_horizontally(css("html"))
}

test "nothing breaks under random clicks and keys" {
  set_time_limit(3m)
  open_shop().run_random_steps(25)
}
