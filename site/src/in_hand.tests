import test_tabs { css }
import ./helpers {
  at, backdrop, bare_wood, color_at, first_places, go_to, is_lamp_lit, kept_day, kept_turn, mesh_on,
  open_kept, place_in_hand, point_mouse, points, quick_sales, remarks, settle, speech, text_of,
  wishes,
}
import ./point

with test_tabs

test "at an empty place the counter names the buyer, and has no pair to show or offer" {
  set_time_limit(2m)
  tab = open_kept(kept_day(quick_sales(2) + [kept_turn(wishes[2])]))
  for (place, buyer) in [(at(12, 70), "Captain Pike"), (at(85, 89), "Mrs. Okafor")] {
    go_to(tab, place)
    expect text_of(tab, ".ticket h2") == "Sold to {buyer}" and tab.is_disabled("Offer this pair")
    expect color_at(tab, point.at(0.5, 0.25), target: css(".in-hand canvas")) == bare_wood
    expect tab.count(css(".scale .held")) == 0
    expect tab.attribute(css(".gauge-heel .scale"), "aria-label")
      == "The wanted pair’s heel is from 6 to 10."
  }

  // The mouse isn't asked to click there either.
  settle()
  point_mouse(tab, backdrop(mesh_on(at(85, 89)), at(85, 89)))
  expect tab.is_disabled("Offer this pair") and not tab.is_visible("Click to offer this pair")
  point_mouse(tab, backdrop(mesh_on(at(85, 89)), at(85, 88)))
  expect tab.is_visible("Click to offer this pair") and tab.count(css(".scale .held")) == 6
}

test "at an empty place, a customer who has bought can still be followed by the next" {
  set_time_limit(2m)
  tab = open_kept(kept_day(quick_sales(2)))
  settle()
  tab.click("Look at the wall")
  go_to(tab, at(85, 89))
  expect text_of(tab, ".ticket h2") == "Sold to Mrs. Okafor"
  tab.click("Next customer")
  expect points(tab) == 13
}

test "a tab that has missed a sale spends nothing on the place that it emptied" {
  set_time_limit(2m)
  pike = kept_turn(wishes[1], lightings: 1, is_lamp_lit: true)
  tab = open_kept(kept_day([kept_turn(wishes[0], refused: first_places(15)), pike]))
  go_to(tab, wishes[0])
  expect tab.is_enabled("Offer this pair")
  tab.store(:local, "search", kept_day(quick_sales(1) + [pike]), is_heard: false)
  tab.press("enter")
  expect points(tab) == 13 and is_lamp_lit(tab) and remarks(tab).is_empty()
  expect text_of(tab, ".ticket h2") == "Sold to Mrs. Okafor"
}

test "a day from before the gaps goes on, though its customer has refused a pair that was sold" {
  set_time_limit(2m)
  tab = open_kept(kept_day(quick_sales(1) + [kept_turn(wishes[1], refused: [wishes[0]])]))
  said = speech(tab)
  tab.press("enter")
  expect place_in_hand(tab) == "Shelf 85, place 89" and tab.is_disabled("Offer this pair")
  expect points(tab) == 13 and remarks(tab).size == 1 and speech(tab) == said
}
