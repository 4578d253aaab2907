import test_tabs { css, open_blank_tab, role }
import ./helpers {
  at, book, customer_name, first_places, kept_day, kept_turn, offer_each, open_kept, open_shop,
  points, quick_sales, settle, tally, totals, wishes,
}

with test_tabs

test "closing early has to be confirmed, and then shows the summary in every tab" {
  set_time_limit(2m)
  tabs = [open_kept(kept_day(quick_sales(2) + [kept_turn(at(70, 15))])), open_shop()]
  tabs[0].click("Close early")
  tabs[0].click("Stay open")
  tabs[0].press("enter")
  expect points(tabs[0]) == 12 and totals(tabs[0]).is_empty()

  for tab in tabs { tab.click("Close early") }
  tabs[1].click("Close now")
  for tab in tabs {
    expect not tab.is_visible("Close now")
    for key in ["escape", "escape", "enter"] { tab.press(key) }
    expect totals(tab) == ["155 coins", "155 coins"]
    expect tab.texts(css(".served em")) == List.filled(4, "unfinished")
  }

  tabs[0].click("Start another day")
  expect tabs.all(tab => points(tab) == 15 and totals(tab).is_empty())
}

test "a yes to closing one day doesn't close the next, which another tab has started" {
  set_time_limit(2m)
  tab = open_kept(kept_day())
  tab.click("Close early")
  tab.store(:local, "search", kept_day(id: "tomorrow"), is_heard: false)
  tab.click("Close now")
  expect totals(tab).is_empty() and tab.stored(:local, "search") == kept_day(id: "tomorrow")
}

test "a last customer who leaves leads to the summary, and a better day becomes the best" {
  set_time_limit(2m)
  tab = open_kept(kept_day(quick_sales(5) + [kept_turn(at(5, 5), refused: first_places(10))]))
  tab.store(:local, "best_day", "349")
  settle()
  tab.click(role(:button, "Close the shop"))
  expect totals(tab) == ["350 coins", "350 coins"] and tab.stored(:local, "best_day") == "350"
  expect tab.texts(css(".served em")) == ["left"]
}

test "if what's kept can't be a day, an ordinary customer comes in, and the book and best day stay" {
  set_time_limit(3m)
  ledger = `{"sold":1,"fewest_offers":6,"latest":[]}`
  damaged = [
    kept_day(quick_sales(6), is_closed: true).first_bytes(300),
    kept_day(
      quick_sales(5) + [kept_turn(50, refused: first_places(10), is_sold: true)],
      is_closed: true,
    ),
    kept_day([kept_turn(50)] + quick_sales(6)[1..], is_closed: true),
  ]

  for text in damaged {
    tab = open_blank_tab()
    for (key, value) in [("ledger", ledger), ("best_day", "40")] { tab.store(:local, key, value) }
    tab.store(:local, "search", text)
    tab.visit("/")
    expect tab.is_enabled("Start a day") and tally(tab) == "10,000 pairs fit so far"
    expect book(tab) == "1 sold, the quickest in 6 offers"
    expect tab.stored(:local, "ledger") == ledger and tab.stored(:local, "best_day") == "40"
    tab.close()
  }
}

test "a best day that can't be read, or is below zero, counts as none, and any sale beats it" {
  set_time_limit(2m)
  (damaged, has_sale) = (each("?", "-5"), each(false, true))
  tab = open_blank_tab()
  tab.store(:local, "best_day", damaged)
  tab.store(:local, "search", kept_day())
  tab.visit("/")
  tab.set_frame_rate(2)
  if has_sale { offer_each(tab, [at(85, 89)]) }
  for label in ["Close early", "Close now"] { tab.click(label) }
  if has_sale {
    expect totals(tab) == ["80 coins", "80 coins"] and tab.stored(:local, "best_day") == "80"
  } else {
    expect totals(tab) == ["0 coins", "0 coins"]
  }
}

test "ordinary play goes on with the customer after the one who was in the shop at closing time" {
  set_time_limit(2m)
  (served, last, next) = each((2, "Lulu Marchetti", "Professor Sato"), (5, "Rafael", "Mrs. Okafor"))
  tab = open_kept(kept_day(quick_sales(served) + [kept_turn(wishes[served])]))
  expect customer_name(tab).starts_with(last)
  for label in ["Close early", "Close now", "Back to ordinary play"] { tab.click(label) }
  expect customer_name(tab) == next and tally(tab) == "10,000 pairs fit so far"
}
