// The cases of two tickets, on a day and on its gaps. Each ticket's follow one another from an
// empty sales book.
import test_tabs { BrowserTab, css, wait }
import ./dyes
import ./kind
import ./helpers {
  at, backdrop, bare_wood, book, canvas, coins, color_at, customer_name, first_places, go_to,
  is_lamp_lit, kept_day, kept_turn, kept_visit, make_sale, mesh_on, offer_each, open_kept,
  open_shop, place_in_hand, point_mouse, points, remarks, settle, slot_in_hand, speech, tally,
  text_of, totals, wishes, within,
}
import ./point

with test_tabs

fn memories(tab: BrowserTab) -> List<Text> { tab.texts(css(".memory span")) }
fn stars(tab: BrowserTab) -> Text { text_of(tab, ".stars") }

// The steps that a gauge leaves open, counting from 1.
fn open_steps(tab: BrowserTab, gauge: Str) -> List<Int> {
  List
    .filled_by(10, i => i + 1)
    .filter(step => tab.count(css(".gauge-{gauge} .scale :nth-child({step}).ruled-out")) == 0)
}

// Sells this pair, and returns what the receipt says of the pay.
fn sell(tab: BrowserTab, place: Slot) -> Text {
  offer_each(tab, [place])
  settle()
  text_of(tab, ".pay")
}

fn serve_next(tab: BrowserTab) {
  tab.click("Serve the next")
  wait(500ms)
}

fn serve_okafor(tab: BrowserTab) {
  expect speech(tab)
    == "I remember the cut on the open side, the heel on the flat side and the color on the dark side."
  expect points(tab) == 15 and coins(tab) == 0 and tally(tab) == "921 pairs fit so far"
  expect ["openness", "color"].all(gauge => open_steps(tab, gauge) == [6, 7, 8, 9, 10])
  expect open_steps(tab, "heel") == [1, 2, 3, 4, 5] and open_steps(tab, "toe").size == 10
  tab.press("n")
  expect place_in_hand(tab) == "Shelf 51, place 51" and points(tab) == 15
  expect tab.is_disabled("Go to the nearest") and tab.count(css("[role=switch]")) == 0

  offer_each(tab, [at(51, 21)])
  expect remarks(tab) == ["a much lower heel"] and points(tab) == 14
  for key in ["l", "l", "enter"] { tab.press(key) }
  expect points(tab) == 13 and is_lamp_lit(tab) and tally(tab) == "921 pairs fit so far"
  tab.press("n")
  expect place_in_hand(tab) == "Shelf 58, place 18"
  tab.press("enter")
  expect remarks(tab)[1] == "much shorter on the leg" and points(tab) == 12
  expect tally(tab) == "250 pairs fit so far" and not is_lamp_lit(tab)
  expect memories(tab)
    == ["Cut on the open side", "Heel on the flat side", "Color on the dark side"]
  expect sell(tab, at(85, 89)) == "4 points spent. Mrs. Okafor pays 65 coins."
  expect stars(tab) == "★★★" and book(tab) == "1 sold, the quickest in 3 offers"
}

fn serve_pike(tab: BrowserTab) {
  expect memories(tab) == ["Height on the tall side", "Sole on the thick side"]
  expect tally(tab) == "1,462 pairs fit so far"
  expect sell(tab, at(12, 70)) == "1 point spent. Captain Pike pays 75 coins."
  for _ in 0..2 { tab.reload() }
  settle()
  expect coins(tab) == 140 and book(tab).starts_with("2 sold")
}

fn serve_lulu(tab: BrowserTab) {
  expect memories(tab) == ["Heel on the high side", "Toe on the round side"]
  expect tally(tab) == "964 pairs fit so far"
  for place in first_places(4) {
    tab.click("Light the lamp")
    offer_each(tab, [place])
  }

  expect points(tab) == 5
  expect sell(tab, at(70, 15)) == "9 points spent. Lulu Marchetti pays 30 coins."
  expect stars(tab) == "★★☆" and tab.has_text(css(".rating"), "found in 5 offers.")
}

fn serve_sato(tab: BrowserTab) {
  expect memories(tab) == ["Color on the pale side"] and tally(tab) == "5,004 pairs fit so far"
  offer_each(tab, first_places(11))
  tab.press("l")
  expect points(tab) == 1 and not is_lamp_lit(tab) and tab.is_disabled("Light the lamp")

  offer_each(tab, [at(1, 12)])
  for is_reloaded in [false, true] {
    if is_reloaded { tab.reload() }
    for _ in 0..2 {
      expect place_in_hand(tab) == "Shelf 30, place 30"
      tab.press("enter")
      settle()
    }

    expect text_of(tab, ".receipt h2") == "Professor Sato has left"
    expect tab.texts(css(".compared small")) == ["Shelf 1, place 12", "Shelf 30, place 30"]
    expect points(tab) == 0 and coins(tab) == 170 and book(tab).starts_with("3 sold")
  }
}

fn serve_birdie(tab: BrowserTab) {
  expect memories(tab) == ["Height on the low side"] and tally(tab) == "5,874 pairs fit so far"
  offer_each(tab, first_places(9))
  tabs = [tab, open_shop()]
  tabs[1].set_frame_rate(1)
  tabs[1].press("l")
  tab.reload()
  expect tabs.all(
    it => points(it) == 1 and is_lamp_lit(it) and tally(it) == "3,207 pairs fit so far"
  )

  for it in tabs { offer_each(it, [at(45, 80)]) }
  settle()
  for it in tabs {
    expect text_of(it, ".pay") == "11 points spent. Aunt Birdie pays 10 coins."
    expect stars(it) == "★★☆" and coins(it) == 180 and book(it).starts_with("4 sold")
  }

  tabs[1].close()
}

fn column(tab: BrowserTab, number: Int) -> List<Text> {
  tab.texts(css(".summary td:nth-child({number})"))
}

fn serve_rafael(tab: BrowserTab) {
  expect memories(tab) == ["nothing"] and tally(tab) == "9,996 pairs fit so far"
  offer_each(tab, [at(51, 51)])
  expect sell(tab, at(5, 5)) == "2 points spent. Rafael pays 50 coins."
  for _ in 0..2 { tab.press("enter") }
  for is_reloaded in [false, true] {
    if is_reloaded { tab.reload() }
    expect column(tab, 2) == ["4", "1", "9", "12", "11", "2"]
    expect column(tab, 3) == ["65", "75", "30", "0", "10", "50"]
    expect totals(tab) == ["230 coins", "230 coins"] and book(tab).starts_with("5 sold")
    for i, line in column(tab, 1) {
      expect line.contains(Customer.all[i].title) and line.ends_with(slot.address(wishes[i]))
    }
  }
}

fn work_a_short_day(tab: BrowserTab) {
  tab.click("Start another day")
  expect points(tab) == 15 and coins(tab) == 0
  tab.store(:local, "search", kept_day([kept_turn(at(51, 51))], id: "tomorrow"))
  wait(500ms)
  expect sell(tab, at(51, 51)) == "1 point spent. Mrs. Okafor pays 80 coins."
  serve_next(tab)
  offer_each(tab, [at(51, 52)])
  tab.click("Close early")
  tab.click("Close now")
  expect column(tab, 2) == ["1", "1", "0", "0", "0", "0"]
  expect totals(tab) == ["80 coins", "230 coins"]

  tab.click("Back to ordinary play")
  wait(500ms)
  tab.press("enter")
  settle()
  niche = dyes.of(Wall(wall.shop_seed).at(5050).color).niche
  expect remarks(tab).size == 1 and color_at(tab, backdrop(mesh_on(5050), 5050)) != niche
  expect points(tab) is none and tab.is_disabled("Start a day")
  while not tab.is_visible("Next customer") {
    expect tab.is_disabled("Start a day") and remarks(tab).size < 25
    for key in ["n", "enter"] { tab.press(key) }
  }

  expect tab.is_enabled("Start a day")
}

test "two days in the shop go as the ticket's cases say" {
  set_time_limit(8m)
  tab = open_kept(kept_visit())
  tab.click("Start a day")

  // Only the wishes that were drawn are changed.
  expect customer_name(tab).starts_with("Mrs. Okafor") and points(tab) == 15
  tab.store(:local, "search", kept_day())
  wait(500ms)

  serve_okafor(tab)
  serve_next(tab)
  serve_pike(tab)
  serve_next(tab)
  serve_lulu(tab)
  serve_next(tab)
  serve_sato(tab)
  serve_next(tab)
  serve_birdie(tab)
  serve_next(tab)
  serve_rafael(tab)
  work_a_short_day(tab)
}

// Takes the glass to a place, and returns the color of the wall at the top of it.
fn wall_at(tab: BrowserTab, place: Slot) -> Text {
  go_to(tab, place)
  settle()
  color_at(tab, within(mesh_on(place), place, point.at(0.85, 0.18)))
}

fn is_stocked(tab: BrowserTab, shelves: Wall, place: Slot) -> Bool {
  pair = shelves.at(place)
  wall_at(tab, place) == dyes.of(pair.color).niche
    and text_of(tab, ".ticket h2") == kind.describe(pair)
}

fn is_sold_to(tab: BrowserTab, place: Slot, buyer: Str) -> Bool {
  wall_at(tab, place) == bare_wood and text_of(tab, ".ticket h2") == "Sold to {buyer}"
}

const first_buyers: List<(Slot, Text)> = [
  (at(85, 89), "Mrs. Okafor"),
  (at(12, 70), "Captain Pike"),
  (at(70, 15), "Lulu Marchetti"),
  (at(45, 80), "Aunt Birdie"),
]

fn leave_the_first_gap(tab: BrowserTab, shelves: Wall) {
  expect sell(tab, at(85, 89)).ends_with("pays 80 coins.")
  tab.click("Look at the wall")
  expect is_stocked(tab, shelves, at(85, 89))
  tab.click("Next customer")
  expect is_stocked(tab, shelves, at(85, 88)) and is_stocked(tab, shelves, at(85, 90))
  expect is_sold_to(tab, at(85, 89), "Mrs. Okafor") and place_in_hand(tab) == "Shelf 85, place 89"
  expect tab.count(css(".scale .held")) == 0 and tally(tab) == "1,462 pairs fit so far"
}

fn try_to_offer_the_gap(tab: BrowserTab) {
  tab.click("Light the lamp")
  said = speech(tab)
  tab.press("enter")
  point_mouse(tab, backdrop(mesh_on(at(85, 89)), at(85, 89)))
  tab.pointer_down()
  tab.pointer_up()
  expect points(tab) == 13 and is_lamp_lit(tab) and remarks(tab).is_empty() and speech(tab) == said
  expect sell(tab, at(12, 70)).ends_with("pays 70 coins.")
}

fn leave_three_more_gaps(tab: BrowserTab, shelves: Wall) {
  serve_next(tab)
  expect tally(tab) == "964 pairs fit so far" and sell(tab, at(70, 15)).ends_with("pays 70 coins.")
  serve_next(tab)
  expect tally(tab) == "5,004 pairs fit so far"
  tab.press("l")
  go_to(tab, at(12, 70))
  tab.press("n")
  expect place_in_hand(tab) == "Shelf 11, place 70"

  offer_each(tab, first_places(11))
  settle()
  expect text_of(tab, ".receipt h2") == "Professor Sato has left"
  serve_next(tab)
  expect tally(tab) == "5,874 pairs fit so far" and is_stocked(tab, shelves, at(30, 30))
  tab.press("enter")
  expect remarks(tab) == ["a much lower heel"] and sell(tab, at(45, 80)).ends_with("pays 55 coins.")
  serve_next(tab)
}

fn check_four_gaps(tab: BrowserTab) {
  expect tally(tab) == "9,996 pairs fit so far"
  for (place, buyer) in first_buyers { expect is_sold_to(tab, place, buyer) }
}

fn see_the_gaps_everywhere(tab: BrowserTab) {
  check_four_gaps(tab)
  tab.reload()
  check_four_gaps(tab)
  second = open_shop()
  second.set_frame_rate(1)
  check_four_gaps(second)
  second.close()
  tab.click("Heel")
  check_four_gaps(tab)
  tab.click("Heel")
}

fn fill_the_wall_again(tab: BrowserTab, shelves: Wall) {
  for button in ["Close early", "Close now"] { tab.click(button) }
  for i, wanted in wishes {
    picture = css(".summary tbody tr:nth-child({i + 1}) canvas")
    expect tab.attribute(picture, "aria-label") == kind.describe(shelves.at(wanted))
  }

  expect totals(tab)[0] == "275 coins"
  tab.click("Back to ordinary play")
  expect tally(tab) == "10,000 pairs fit so far"
  for (place, _) in first_buyers { expect is_stocked(tab, shelves, place) }

  _ = make_sale(tab)
  sold = slot_in_hand(tab)
  settle()
  serve_next(tab)
  expect is_stocked(tab, shelves, sold) and tally(tab) == "10,000 pairs fit so far"
}

// test/gaps.py has this case's rings.
fn search_beside_a_gap(tab: BrowserTab, shelves: Wall) {
  tab.click("Start a day")
  begun = kept_day(id: "tomorrow").replace(kept_turn(at(12, 70)), kept_turn(at(32, 84)))
  tab.store(:local, "search", begun)
  for (place, _) in first_buyers { expect is_stocked(tab, shelves, place) }
  _ = sell(tab, at(85, 89))
  serve_next(tab)
  offer_each(tab, [at(70, 30), at(32, 82), at(28, 82), at(30, 84)])
  expect remarks(tab) == ["a much lower heel", "a lower heel", "a darker color", "more open"]
  tab.press("l")
  go_to(tab, at(85, 89))
  tab.press("n")
  expect tally(tab) == "7 pairs fit so far" and place_in_hand(tab) == "Shelf 85, place 88"
}

// counter.tests has the fifth case's phone.
test "sold pairs leave gaps as the ticket's cases say" {
  set_time_limit(8m)
  (tab, shelves) = (open_kept(kept_day()), Wall(wall.shop_seed))
  tab.set_frame_rate(1)
  leave_the_first_gap(tab, shelves)
  try_to_offer_the_gap(tab)
  leave_three_more_gaps(tab, shelves)
  see_the_gaps_everywhere(tab)
  fill_the_wall_again(tab, shelves)
  search_beside_a_gap(tab, shelves)
}
