// What happens when the browser won't save the game, the book, the best day or the dimming switch.
import random
import test_tabs { BrowserTab, css, open_blank_tab, wait }
import ./helpers {
  at, book, canvas, customer_name, dimming_switch, five_refusals, is_fresh, is_warning, kept_day,
  kept_visit, make_sale, offer_each, open_kept, open_shop, points, refusals, remarks, speech,
}

with test_tabs

test "when nothing can be stored, the counter says so and the game plays on" {
  set_time_limit(2m)
  tab = open_blank_tab()
  tab.set_storage_full(true)
  tab.visit("/")
  tab.set_frame_rate(2)
  tab.press("enter")
  expect refusals(tab).size == 1 and is_warning(tab)

  tab.reload()
  expect is_fresh(tab)
  offers = make_sale(tab).size
  expect book(tab) == "1 sold, the quickest in {offers} offers" and is_warning(tab)
  tab.click("Next customer")
  expect is_fresh(tab) and speech(tab).contains("Show me any pair")
}

test "the warning lasts until there's room, and then the day, the book and the best day are saved" {
  set_time_limit(2m)
  tab = open_kept(kept_day())
  tab.press("enter")
  expect not is_warning(tab)

  tab.set_storage_full(true)
  offer_each(tab, [at(85, 89)])
  for label in ["Close early", "Close now", "Start another day"] { tab.click(label) }
  tab.press("l")
  wait(5s)
  expect is_warning(tab)

  tab.set_storage_full(false)
  wait(2s)
  expect not is_warning(tab)
  tab.reload()
  expect points(tab) == 14 and book(tab) == "1 sold, the quickest in 2 offers"
  expect tab.stored(:local, "best_day") == "75"
}

test "an offer that there was no room to keep reaches the other tabs once there is" {
  set_time_limit(2m)
  tabs = [open_kept(kept_visit()), open_shop()]
  tabs[0].set_storage_full(true)
  offer_each(tabs[0], [at(58, 18)])
  expect refusals(tabs[0]).size == 1 and is_fresh(tabs[1])

  tabs[0].set_storage_full(false)
  offer_each(tabs[1], [at(51, 21)])
  expect tabs.all(tab => refusals(tab) == five_refusals[3..])
}

test "a switch that can't be saved works under the warning, and is shared once there's room" {
  set_time_limit(2m)
  tabs = [open_kept(kept_visit()), open_shop()]
  tabs[1].set_frame_rate(1)
  tabs[0].set_storage_full(true)
  tabs[0].click(dimming_switch)
  wait(3s)
  expect not tabs[0].is_checked(dimming_switch) and is_warning(tabs[0])

  tabs[0].set_storage_full(false)
  wait(2s)
  expect tabs.all(tab => not tab.is_checked(dimming_switch) and not is_warning(tab))
  tabs[1].click(dimming_switch)
  expect tabs.all(tab => tab.is_checked(dimming_switch))
}

test "a book that couldn't be saved never erases another tab's, and the warning stays" {
  set_time_limit(2m)
  tab = open_kept(kept_visit())
  tab.set_storage_full(true)
  offer_each(tab, [at(85, 89)])
  tab.set_storage_full(false)
  tab.store(:local, "ledger", `{"sold":5,"fewest_offers":6,"latest":[]}`)
  wait(2s)
  expect is_warning(tab)
  tab.reload()
  expect book(tab) == "5 sold, the quickest in 6 offers" and not is_warning(tab)
}

test "a sale counts once, even if another tab saves over it or a reload finds it unsaved" {
  set_time_limit(2m)
  tab = open_kept(kept_visit())
  offer_each(tab, [at(85, 89)])
  tab.store(:local, "search", kept_visit(refused: [5020]))
  tab.reload()
  expect tab.is_visible("Next customer") and refusals(tab).is_empty()

  tab.store(:local, "search", kept_visit(), is_heard: false)
  tab.reload()
  expect is_fresh(tab)
  offer_each(tab, [at(85, 89)])
  expect tab.is_visible("Next customer") and book(tab) == "1 sold, the quickest in 1 offer"
}

test "a reload that goes back past a later day's sale doesn't add an ordinary one to the book again" {
  set_time_limit(2m)
  tab = open_kept(kept_visit())
  offer_each(tab, [at(85, 89)])
  tab.store(:local, "search", kept_day())
  tab.press("enter")
  expect book(tab).starts_with("2 sold")

  tab.store(:local, "search", kept_visit(), is_heard: false)
  tab.reload()
  offer_each(tab, [at(85, 89)])
  expect tab.is_visible("Next customer") and book(tab).starts_with("2 sold")
}

// In the rest of these, there's room for some of what's kept, and not for a day.

// Chromium keeps this many characters for a site, counting the keys.
const quota = 5 * 1024 * 1024

fn leave_room(tab: BrowserTab, characters: Int) {
  tab.store(:local, "filler", "")
  used = tab.stored_keys(:local).sum(key => key.size + (tab.stored(:local, key) else "").size)
  tab.store(:local, "filler", "x".repeat(quota - used - characters))
}

fn make_room(tab: BrowserTab) { tab.store(:local, "filler", none) }

fn open_two_tabs() -> (BrowserTab, BrowserTab) {
  (first, second) = (open_kept(kept_visit()), open_shop())
  for tab in [first, second] { tab.set_frame_rate(1) }
  (first, second)
}

fn click_each(tab: BrowserTab, labels: [Str]) {
  for label in labels { tab.click(label) }
  wait(500ms)
}

fn has_okafor_at_13(tab: BrowserTab) -> Bool {
  customer_name(tab).starts_with("Mrs. Okafor") and remarks(tab).size == 2 and points(tab) == 13
}

test "a day that can't be saved outlasts another tab's customer, who goes once there's room" {
  set_time_limit(3m)
  (a, b) = open_two_tabs()
  leave_room(a, 400)
  click_each(a, ["Start a day"])
  offer_each(a, [at(51, 51), at(51, 52)])
  expect has_okafor_at_13(a) and is_warning(a)

  for place in [at(9, 9), at(85, 89)] {
    offer_each(b, [place])
    expect has_okafor_at_13(a) and is_warning(a)
  }

  b.click("Next customer")
  expect has_okafor_at_13(a) and is_warning(a) and customer_name(b) == "Lulu Marchetti"

  make_room(a)
  wait(5s)
  for is_reloaded in [false, true] {
    for tab in [a, b] {
      if is_reloaded { tab.reload() }
      expect has_okafor_at_13(tab) and not is_warning(tab) and book(tab).starts_with("1 sold")
    }
  }

  click_each(b, ["Close early", "Close now", "Back to ordinary play"])
  expect points(a) is none and customer_name(a) == customer_name(b)
}

// All that a tab shows of its day.
fn day_shown(tab: BrowserTab) -> List<Text> {
  tab.texts(css(".bubble, .day-panel, .tally p, .refusals li, .summary table"))
}

type Play = offer | sale | reload | damage | clearing

fn play(tab: BrowserTab, what: Play) {
  match what {
    :offer => {
      tab.press_in(canvas, "left")
      tab.press("enter")
    }
    :sale => {
      tab.focus(canvas)
      _ = make_sale(tab)
    }
    :reload => tab.reload()
    :damage => tab.store(:local, "search", "?")
    :clearing => tab.store(:local, "search", none)
  }

  if tab.is_visible("Next customer") { click_each(tab, ["Next customer"]) }
}

test "no ordinary play changes a day that has yet to be saved, however it began or has gone" {
  set_time_limit(4m)
  (follows_a_day, is_closed) = (each(false, true), each(false, true))
  var rng = random.new((if follows_a_day { 2 } else { 0 }) + (if is_closed { 1 } else { 0 }))
  (a, b) = open_two_tabs()
  if follows_a_day { a.store(:local, "search", kept_day(is_closed: true)) }
  leave_room(a, if follows_a_day { 0 } else { 400 })
  click_each(a, [if follows_a_day { "Start another day" } else { "Start a day" }])
  for key in ["enter", "l"] { a.press(key) }
  if is_closed { click_each(a, ["Close early", "Close now"]) }
  shown = day_shown(a)

  if follows_a_day { click_each(b, ["Back to ordinary play"]) }
  var plays: List<Play> = Play.all
  rng.shuffle(edit plays)
  for what in plays {
    play(b, what)
    expect day_shown(a) == shown and is_warning(a) and points(b) is none
  }

  make_room(a)
  wait(5s)
  expect day_shown(a) == shown and day_shown(b) == shown and not is_warning(a)
}

test "of two days that have yet to be saved, the one that's saved first wins" {
  set_time_limit(2m)
  (a, b) = open_two_tabs()
  leave_room(a, 400)
  for tab in [a, b] { click_each(tab, ["Start a day"]) }
  offer_each(a, [at(51, 51), at(51, 52)])
  make_room(a)
  b.press("l")
  wait(5s)
  expect [a, b].all(tab => points(tab) == 14 and remarks(tab).is_empty() and not is_warning(tab))
}

test "leaving a day that was never saved doesn't drop a search that another tab has under way" {
  set_time_limit(2m)
  (a, b) = open_two_tabs()
  leave_room(a, 400)
  click_each(a, ["Start a day"])
  offer_each(b, [at(9, 9)])
  click_each(a, ["Close early", "Close now", "Back to ordinary play"])
  expect [a, b].all(tab => customer_name(tab) == "Captain Pike" and remarks(tab).size == 1)
  expect not is_warning(a)
}

test "leaving a day that was never saved doesn't bring back a customer whose sale wasn't saved" {
  set_time_limit(2m)
  tab = open_kept(kept_visit())
  offer_each(tab, [at(51, 52)])
  tab.set_storage_full(true)
  offer_each(tab, [at(85, 89)])
  click_each(tab, ["Start a day", "Close early", "Close now", "Back to ordinary play"])
  expect speech(tab).contains("Show me any pair") and remarks(tab).is_empty()
}
