// The empty places that a day's sales leave. wall_art.tests checks how they're painted.
import test_tabs { BrowserTab, css }
import ./dyes
import ./helpers {
  at, backdrop, bare_wood, canvas, color_at, first_places, go_to, is_lamp_lit, kept_day, kept_turn,
  make_sale, mesh_on, offer_each, open_kept, open_shop, place_in_hand, point_mouse, points,
  quick_sales, remarks, sell, serve_next, settle, slot_in_hand, speech, tally, text_of, totals,
  wishes, within,
}
import ./kind
import ./point
import ./slot { Slot }
import ./wall { Wall }

with test_tabs

test "at an empty place the counter names the buyer, and has no pair to show or offer" {
  set_time_limit(2m)
  tab = open_kept(kept_day(quick_sales(2) + [kept_turn(wishes[2])]))
  for (place, buyer) in [(at(12, 70), "Captain Pike"), (at(85, 89), "Mrs. Okafor")] {
    go_to(tab, place)
    expect text_of(tab, ".ticket h2") == "Sold to {buyer}" and tab.is_disabled("Offer this pair")
    expect color_at(tab, point.at(0.5, 0.25), target: css(".in-hand canvas")) == bare_wood
    expect tab.count(css(".scale .held")) == 0
    expect tab.attribute(css(".gauge-heel .scale"), "aria-label")
      == "The wanted pair’s heel is from 6 to 10."
  }

  // The mouse isn't asked to click there either.
  settle()
  point_mouse(tab, backdrop(mesh_on(at(85, 89)), at(85, 89)))
  expect tab.is_disabled("Offer this pair") and not tab.is_visible("Click to offer this pair")
  point_mouse(tab, backdrop(mesh_on(at(85, 89)), at(85, 88)))
  expect tab.is_visible("Click to offer this pair") and tab.count(css(".scale .held")) == 6
}

test "at an empty place, a customer who has bought can still be followed by the next" {
  set_time_limit(2m)
  tab = open_kept(kept_day(quick_sales(2)))
  settle()
  tab.click("Look at the wall")
  go_to(tab, at(85, 89))
  expect text_of(tab, ".ticket h2") == "Sold to Mrs. Okafor"
  tab.click("Next customer")
  expect points(tab) == 13
}

test "a tab that has missed a sale spends nothing on the place that it emptied" {
  set_time_limit(2m)
  pike = kept_turn(wishes[1], lightings: 1, is_lamp_lit: true)
  tab = open_kept(kept_day([kept_turn(wishes[0], refused: first_places(15)), pike]))
  go_to(tab, wishes[0])
  expect tab.is_enabled("Offer this pair")
  tab.store(:local, "search", kept_day(quick_sales(1) + [pike]), is_heard: false)
  tab.press("enter")
  expect points(tab) == 13 and is_lamp_lit(tab) and remarks(tab).is_empty()
  expect text_of(tab, ".ticket h2") == "Sold to Mrs. Okafor"
}

test "a day from before the gaps goes on, though its customer has refused a pair that was sold" {
  set_time_limit(2m)
  tab = open_kept(kept_day(quick_sales(1) + [kept_turn(wishes[1], refused: [wishes[0]])]))
  said = speech(tab)
  tab.press("enter")
  expect place_in_hand(tab) == "Shelf 85, place 89" and tab.is_disabled("Offer this pair")
  expect points(tab) == 13 and remarks(tab).size == 1 and speech(tab) == said
}

// Takes the glass to a place, and returns the color of the wall at the top of it.
fn wall_at(tab: BrowserTab, place: Slot) -> Text {
  go_to(tab, place)
  settle()
  color_at(tab, within(mesh_on(place), place, point.at(0.85, 0.18)))
}

fn is_stocked(tab: BrowserTab, shelves: Wall, place: Slot) -> Bool {
  pair = shelves.at(place)
  wall_at(tab, place) == dyes.of(pair.color).niche
    and text_of(tab, ".ticket h2") == kind.describe(pair)
}

fn is_sold_to(tab: BrowserTab, place: Slot, buyer: Str) -> Bool {
  wall_at(tab, place) == bare_wood and text_of(tab, ".ticket h2") == "Sold to {buyer}"
}

const first_buyers: List<(Slot, Text)> = [
  (at(85, 89), "Mrs. Okafor"),
  (at(12, 70), "Captain Pike"),
  (at(70, 15), "Lulu Marchetti"),
  (at(45, 80), "Aunt Birdie"),
]

fn leave_the_first_gap(tab: BrowserTab, shelves: Wall) {
  expect sell(tab, at(85, 89)).ends_with("pays 80 coins.")
  tab.click("Look at the wall")
  expect is_stocked(tab, shelves, at(85, 89))
  tab.click("Next customer")
  expect is_stocked(tab, shelves, at(85, 88)) and is_stocked(tab, shelves, at(85, 90))
  expect is_sold_to(tab, at(85, 89), "Mrs. Okafor") and place_in_hand(tab) == "Shelf 85, place 89"
  expect tab.count(css(".scale .held")) == 0 and tally(tab) == "1,462 pairs fit so far"
}

fn try_to_offer_the_gap(tab: BrowserTab) {
  tab.click("Light the lamp")
  said = speech(tab)
  tab.press("enter")
  point_mouse(tab, backdrop(mesh_on(at(85, 89)), at(85, 89)))
  tab.pointer_down()
  tab.pointer_up()
  expect points(tab) == 13 and is_lamp_lit(tab) and remarks(tab).is_empty() and speech(tab) == said
  expect sell(tab, at(12, 70)).ends_with("pays 70 coins.")
}

fn leave_three_more_gaps(tab: BrowserTab, shelves: Wall) {
  serve_next(tab)
  expect tally(tab) == "964 pairs fit so far" and sell(tab, at(70, 15)).ends_with("pays 70 coins.")
  serve_next(tab)
  expect tally(tab) == "5,004 pairs fit so far"
  tab.press("l")
  go_to(tab, at(12, 70))
  tab.press("n")
  expect place_in_hand(tab) == "Shelf 11, place 70"

  offer_each(tab, first_places(11))
  settle()
  expect text_of(tab, ".receipt h2") == "Professor Sato has left"
  serve_next(tab)
  expect tally(tab) == "5,874 pairs fit so far" and is_stocked(tab, shelves, at(30, 30))
  tab.press("enter")
  expect remarks(tab) == ["a much lower heel"] and sell(tab, at(45, 80)).ends_with("pays 55 coins.")
  serve_next(tab)
}

fn check_four_gaps(tab: BrowserTab) {
  expect tally(tab) == "9,996 pairs fit so far"
  for (place, buyer) in first_buyers { expect is_sold_to(tab, place, buyer) }
}

fn see_the_gaps_everywhere(tab: BrowserTab) {
  check_four_gaps(tab)
  tab.reload()
  check_four_gaps(tab)
  second = open_shop()
  second.set_frame_rate(1)
  check_four_gaps(second)
  second.close()
  tab.click("Heel")
  check_four_gaps(tab)
  tab.click("Heel")
}

fn fill_the_wall_again(tab: BrowserTab, shelves: Wall) {
  for button in ["Close early", "Close now"] { tab.click(button) }
  for i, wanted in wishes {
    picture = css(".summary tbody tr:nth-child({i + 1}) canvas")
    expect tab.attribute(picture, "aria-label") == kind.describe(shelves.at(wanted))
  }

  expect totals(tab)[0] == "275 coins"
  tab.click("Back to ordinary play")
  expect tally(tab) == "10,000 pairs fit so far"
  for (place, _) in first_buyers { expect is_stocked(tab, shelves, place) }

  _ = make_sale(tab)
  sold = slot_in_hand(tab)
  settle()
  serve_next(tab)
  expect is_stocked(tab, shelves, sold) and tally(tab) == "10,000 pairs fit so far"
}

// test/gaps.py checks the rings of this same search.
fn search_beside_a_gap(tab: BrowserTab, shelves: Wall) {
  tab.click("Start a day")
  begun = kept_day(id: "tomorrow").replace(kept_turn(at(12, 70)), kept_turn(at(32, 84)))
  tab.store(:local, "search", begun)
  for (place, _) in first_buyers { expect is_stocked(tab, shelves, place) }
  _ = sell(tab, at(85, 89))
  serve_next(tab)
  offer_each(tab, [at(70, 30), at(32, 82), at(28, 82), at(30, 84)])
  expect remarks(tab) == ["a much lower heel", "a lower heel", "a darker color", "more open"]
  tab.press("l")
  go_to(tab, at(85, 89))
  tab.press("n")
  expect tally(tab) == "7 pairs fit so far" and place_in_hand(tab) == "Shelf 85, place 88"
}

// Each part carries on from the last. counter.tests checks that an empty place fits on a phone.
test "each sale of a day leaves a gap, which can't be offered and is filled at closing time" {
  set_time_limit(8m)
  (tab, shelves) = (open_kept(kept_day()), Wall(wall.shop_seed))
  tab.set_frame_rate(1)
  leave_the_first_gap(tab, shelves)
  try_to_offer_the_gap(tab)
  leave_three_more_gaps(tab, shelves)
  see_the_gaps_everywhere(tab)
  fill_the_wall_again(tab, shelves)
  search_beside_a_gap(tab, shelves)
}
