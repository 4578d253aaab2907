// A whole day as a player sees it, customer by customer, and then a short one. Each part carries on
// from the last, and the sales book starts empty.
import test_tabs { BrowserTab, css, wait }
import ./customer { Customer }
import ./dyes
import ./helpers {
  at, backdrop, book, color_at, customer_name, first_places, is_lamp_lit, kept_day, kept_turn,
  kept_visit, mesh_on, offer_each, open_kept, open_shop, place_in_hand, points, remarks, sell,
  serve_next, settle, speech, takings, tally, text_of, totals, wishes,
}
import ./slot
import ./wall { Wall }

with test_tabs

fn memories(tab: BrowserTab) -> List<Text> { tab.texts(css(".memory span")) }
fn stars(tab: BrowserTab) -> Text { text_of(tab, ".stars") }

// The steps that a gauge leaves open, counting from 1.
fn open_steps(tab: BrowserTab, gauge: Str) -> List<Int> {
  List
    .filled_by(10, i => i + 1)
    .filter(step => tab.count(css(".gauge-{gauge} .scale :nth-child({step}).ruled-out")) == 0)
}

fn serve_okafor(tab: BrowserTab) {
  expect speech(tab)
    == "I remember the cut on the open side, the heel on the flat side and the color on the dark side."
  expect points(tab) == 15 and takings(tab) == 0 and tally(tab) == "921 pairs fit so far"
  expect ["openness", "color"].all(gauge => open_steps(tab, gauge) == [6, 7, 8, 9, 10])
  expect open_steps(tab, "heel") == [1, 2, 3, 4, 5] and open_steps(tab, "toe").size == 10
  tab.press("n")
  expect place_in_hand(tab) == "Shelf 51, place 51" and points(tab) == 15
  expect tab.is_disabled("Go to the nearest") and tab.count(css("[role=switch]")) == 0

  offer_each(tab, [at(51, 21)])
  expect remarks(tab) == ["a much lower heel"] and points(tab) == 14
  for key in ["l", "l", "enter"] { tab.press(key) }
  expect points(tab) == 13 and is_lamp_lit(tab) and tally(tab) == "921 pairs fit so far"
  tab.press("n")
  expect place_in_hand(tab) == "Shelf 58, place 18"
  tab.press("enter")
  expect remarks(tab)[1] == "much shorter on the leg" and points(tab) == 12
  expect tally(tab) == "250 pairs fit so far" and not is_lamp_lit(tab)
  expect memories(tab)
    == ["Cut on the open side", "Heel on the flat side", "Color on the dark side"]
  expect sell(tab, at(85, 89)) == "4 points spent. Mrs. Okafor pays 65 coins."
  expect stars(tab) == "★★★" and book(tab) == "1 sold, the quickest in 3 offers"
}

fn serve_pike(tab: BrowserTab) {
  expect memories(tab) == ["Height on the tall side", "Sole on the thick side"]
  expect tally(tab) == "1,462 pairs fit so far"
  expect sell(tab, at(12, 70)) == "1 point spent. Captain Pike pays 75 coins."
  for _ in 0..2 { tab.reload() }
  settle()
  expect takings(tab) == 140 and book(tab).starts_with("2 sold")
}

fn serve_lulu(tab: BrowserTab) {
  expect memories(tab) == ["Heel on the high side", "Toe on the round side"]
  expect tally(tab) == "964 pairs fit so far"
  for place in first_places(4) {
    tab.click("Light the lamp")
    offer_each(tab, [place])
  }

  expect points(tab) == 5
  expect sell(tab, at(70, 15)) == "9 points spent. Lulu Marchetti pays 30 coins."
  expect stars(tab) == "★★☆" and tab.has_text(css(".rating"), "found in 5 offers.")
}

fn serve_sato(tab: BrowserTab) {
  expect memories(tab) == ["Color on the pale side"] and tally(tab) == "5,004 pairs fit so far"
  offer_each(tab, first_places(11))
  tab.press("l")
  expect points(tab) == 1 and not is_lamp_lit(tab) and tab.is_disabled("Light the lamp")

  offer_each(tab, [at(1, 12)])
  for is_reloaded in [false, true] {
    if is_reloaded { tab.reload() }
    for _ in 0..2 {
      expect place_in_hand(tab) == "Shelf 30, place 30"
      tab.press("enter")
      settle()
    }

    expect text_of(tab, ".receipt h2") == "Professor Sato has left"
    expect tab.texts(css(".compared small")) == ["Shelf 1, place 12", "Shelf 30, place 30"]
    expect points(tab) == 0 and takings(tab) == 170 and book(tab).starts_with("3 sold")
  }
}

fn serve_birdie(tab: BrowserTab) {
  expect memories(tab) == ["Height on the low side"] and tally(tab) == "5,874 pairs fit so far"
  offer_each(tab, first_places(9))
  tabs = [tab, open_shop()]
  tabs[1].set_frame_rate(1)
  tabs[1].press("l")
  tab.reload()
  expect tabs.all(
    it => points(it) == 1 and is_lamp_lit(it) and tally(it) == "3,207 pairs fit so far"
  )

  for it in tabs { offer_each(it, [at(45, 80)]) }
  settle()
  for it in tabs {
    expect text_of(it, ".pay") == "11 points spent. Aunt Birdie pays 10 coins."
    expect stars(it) == "★★☆" and takings(it) == 180 and book(it).starts_with("4 sold")
  }

  tabs[1].close()
}

fn column(tab: BrowserTab, number: Int) -> List<Text> {
  tab.texts(css(".summary td:nth-child({number})"))
}

fn serve_rafael(tab: BrowserTab) {
  expect memories(tab) == ["nothing"] and tally(tab) == "9,996 pairs fit so far"
  offer_each(tab, [at(51, 51)])
  expect sell(tab, at(5, 5)) == "2 points spent. Rafael pays 50 coins."
  for _ in 0..2 { tab.press("enter") }
  for is_reloaded in [false, true] {
    if is_reloaded { tab.reload() }
    expect column(tab, 2) == ["4", "1", "9", "12", "11", "2"]
    expect column(tab, 3) == ["65", "75", "30", "0", "10", "50"]
    expect totals(tab) == ["230 coins", "230 coins"] and book(tab).starts_with("5 sold")
    for i, line in column(tab, 1) {
      expect line.contains(Customer.all[i].title) and line.ends_with(slot.address(wishes[i]))
    }
  }
}

fn work_a_short_day(tab: BrowserTab) {
  tab.click("Start another day")
  expect points(tab) == 15 and takings(tab) == 0
  tab.store(:local, "search", kept_day([kept_turn(at(51, 51))], id: "tomorrow"))
  wait(500ms)
  expect sell(tab, at(51, 51)) == "1 point spent. Mrs. Okafor pays 80 coins."
  serve_next(tab)
  offer_each(tab, [at(51, 52)])
  tab.click("Close early")
  tab.click("Close now")
  expect column(tab, 2) == ["1", "1", "0", "0", "0", "0"]
  expect totals(tab) == ["80 coins", "230 coins"]

  tab.click("Back to ordinary play")
  wait(500ms)
  tab.press("enter")
  settle()
  niche = dyes.of(Wall(wall.shop_seed).at(5050).color).niche
  expect remarks(tab).size == 1 and color_at(tab, backdrop(mesh_on(5050), 5050)) != niche
  expect points(tab) is none and tab.is_disabled("Start a day")
  while not tab.is_visible("Next customer") {
    expect tab.is_disabled("Start a day") and remarks(tab).size < 25
    for key in ["n", "enter"] { tab.press(key) }
  }

  expect tab.is_enabled("Start a day")
}

test "a whole day and a short one have the right patience, pay, stars and summaries" {
  set_time_limit(8m)
  tab = open_kept(kept_visit())
  tab.click("Start a day")

  // Only the wishes that were drawn are changed.
  expect customer_name(tab).starts_with("Mrs. Okafor") and points(tab) == 15
  tab.store(:local, "search", kept_day())
  wait(500ms)

  serve_okafor(tab)
  serve_next(tab)
  serve_pike(tab)
  serve_next(tab)
  serve_lulu(tab)
  serve_next(tab)
  serve_sato(tab)
  serve_next(tab)
  serve_birdie(tab)
  serve_next(tab)
  serve_rafael(tab)
  work_a_short_day(tab)
}
