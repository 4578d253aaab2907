// What an ordinary search comes back as after a reload, and what happens if its save is damaged.
import test_tabs { css, open_blank_tab, wait }
import ./helpers {
  at, book, customer_name, dimming_switch, five_offers, five_refusals, is_fresh, kept_visit, lights,
  make_sale, offer_each, open_kept, open_shop, place_in_hand, refusals, remarks, settle, tally,
}

with test_tabs

test "two refusals are still there after a reload" {
  set_time_limit(2m)
  tab = open_shop()
  for key in ["enter", "n", "enter"] { tab.press(key) }
  said = remarks(tab)
  tab.reload()
  expect said.size == 2 and remarks(tab) == said
}

const one_sale = "1 sold, the quickest in 6 offers"

test "a search, its sale and the next customer each outlast a reload" {
  set_time_limit(3m)
  tab = open_kept(kept_visit())
  for i, count in ["5,365", "1,515", "1,034", "366", "21"] {
    offer_each(tab, [five_offers[i]])
    expect tally(tab) == "{count} pairs fit so far"
  }

  tab.reload()
  expect customer_name(tab) == "Captain Pike" and refusals(tab) == five_refusals
  expect tally(tab) == "21 pairs fit so far" and place_in_hand(tab) == "Shelf 88, place 43"
  offer_each(tab, [at(51, 21), at(85, 89)])

  for _ in 0..2 { tab.reload() }
  settle()
  expect tab.has_text(css(".rating"), "found in 6 offers.") and book(tab) == one_sale
  expect place_in_hand(tab) == "Shelf 85, place 89"

  tab.click("Serve the next")
  tab.reload()
  expect customer_name(tab) == "Lulu Marchetti" and is_fresh(tab) and book(tab) == one_sale
  expect place_in_hand(tab) == "Shelf 51, place 51"
}

test "a page that's closed and opened again has the same lights from its first frame" {
  set_time_limit(2m)
  tab = open_kept(kept_visit())
  offer_each(tab, [at(51, 21)])
  wait(2s)
  before = lights(tab, at(51, 21))
  tab.close()
  expect lights(open_shop(), at(51, 21)) == before
}

test "if what's kept can't be a search, a new customer comes in and stays, and the book is intact" {
  set_time_limit(3m)
  pair = `{"height":1,"openness":2,"heel":3,"color":4,"sole":5,"toe":6}`
  ledger = `{"sold":1,"fewest_offers":6,"latest":[PAIR]}`.replace("PAIR", pair)
  damaged = [
    kept_visit().first_bytes(40),
    kept_visit(wanted: 10_000, refused: [7]),
    kept_visit(refused: [7, -1]),
    kept_visit(refused: [7, 7]),
    kept_visit(refused: [7, 8488]),
    kept_visit(refused: [7]).replace("pike", "nobody"),
  ]

  for text in damaged {
    tab = open_blank_tab()
    tab.store(:local, "ledger", ledger)
    tab.store(:local, "search", text)
    tab.visit("/")
    expect is_fresh(tab) and book(tab) == one_sale and tab.stored(:local, "ledger") == ledger

    kept = tab.stored(:local, "search")
    tab.reload()
    expect kept != text and tab.stored(:local, "search") == kept
    tab.close()
  }
}

test "a new customer comes in if the kept search is damaged while the page is open" {
  set_time_limit(2m)
  tab = open_kept(kept_visit())
  tab.press("enter")
  tab.store(:local, "search", "?")
  expect is_fresh(tab) and make_sale(tab).last() != at(85, 89)
}

// Players have texts like these, so their keys and field names must never change.
test "a kept search, book and switch all carry on, and are written back in the same words" {
  set_time_limit(2m)
  search =
    `{"id":"first","visitor":"lulu","notes":{"wanted":8488,"refused":[5020,5717],"is_sold":false}}`
  ledger = `{"sold":2,"fewest_offers":4,"latest":[],"visits":["first"],"latest_visit":"today/1"}`
  kept = [("search", search), ("ledger", ledger), ("dimming", "false")]
  tab = open_blank_tab()
  for (key, text) in kept { tab.store(:local, key, text) }
  tab.visit("/")
  tab.set_frame_rate(2)
  expect customer_name(tab) == "Lulu Marchetti" and place_in_hand(tab) == "Shelf 58, place 18"
  expect tally(tab) == "1,515 pairs fit so far" and not tab.is_checked(dimming_switch)

  // The book already has this visit's sale.
  offer_each(tab, [at(85, 89)])
  settle()
  expect tab.has_text(css(".rating"), "found in 3 offers")
  expect book(tab) == "2 sold, the quickest in 4 offers"
  for (key, text) in kept {
    expect tab.stored(:local, key) == text.replace(`"is_sold":false`, `"is_sold":true`)
  }
}
