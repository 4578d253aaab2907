import random
import test_tabs { BrowserTab, css, open_blank_tab, role, wait }
import ./helpers {
  agrees, at, book, canvas, customer_name, five_offers, has_number, is_warning, kept_day,
  kept_visit, lights, make_sale, mesh_on, offer_each, open_kept, open_shop, place_in_hand, points,
  remarks, settle, slot_in_hand, speech, tally,
}
import ./point
import ./slot { Slot }
import ./wall { Wall }

with test_tabs

test "two refusals are still there after a reload" {
  set_time_limit(2m)
  tab = open_shop()
  for key in ["enter", "n", "enter"] { tab.press(key) }
  said = remarks(tab)
  tab.reload()
  expect said.size == 2 and remarks(tab) == said
}

// All that the counter says of the search and of the sales book.
fn standing(tab: BrowserTab) -> List<Text> {
  tab.texts(css(".takings, .bubble, .tally p, .refusals li, .ticket button"))
}

test "wherever the reloads fall and whichever tab is used, each search goes on to one sale" {
  set_time_limit(5m)
  var rng = random.new(each(1, 2))
  shelves = Wall(wall.shop_seed)
  tabs = [open_shop(), open_shop()]
  for tab in tabs { tab.set_frame_rate(1) }

  var offered = List<Slot>(), is_over = false, sales = List<Int>()
  while sales.size < 2 {
    which = rng.below(2)
    (tab, other) = (tabs[which], tabs[1 - which])
    (before, other_place) = (standing(tab), slot_in_hand(other))
    if rng.below(4) == 0 {
      tab.reload()
      expect standing(tab) == before and slot_in_hand(tab) == (offered.last() else 5050)
    } else if is_over {
      tab.click(if tab.is_visible(role(:dialog)) { "Serve the next" } else { "Next customer" })
      wait(500ms)
      (offered, is_over) = ([], false)
    } else {
      tab.press_in(canvas, "n")
      place = slot_in_hand(tab)
      tab.press("enter")
      is_over = tab.is_visible("Next customer")
      if is_over {
        sales.push(offered.size + 1)
        for i, words in remarks(tab) {
          expect agrees(words, shelves.at(offered[i]), shelves.at(place))
        }
      }

      offered.push(place)
    }

    expect standing(other) == standing(tab) and slot_in_hand(other) == other_place
    expect remarks(tab).size == offered.size - (if is_over { 1 } else { 0 })
    if sales.min() is some(fewest) {
      expect book(tab) == "{sales.size} sold, the quickest in {fewest} offers"
    }
  }
}

const five_refusals: List<Text> = [
  "5 a thinner sole",
  "4 a much lower heel",
  "3 much more closed in",
  "2 much shorter on the leg",
  "1 a much lower heel",
]

const one_sale = "1 sold, the quickest in 6 offers"

fn refusals(tab: BrowserTab) -> List<Text> { tab.texts(css(".refusals li")) }

fn is_fresh(tab: BrowserTab) -> Bool {
  refusals(tab).is_empty() and tally(tab) == "10,000 pairs fit so far"
}

test "a search, its sale and the next customer each outlast a reload" {
  set_time_limit(3m)
  tab = open_kept(kept_visit())
  for i, count in ["5,365", "1,515", "1,034", "366", "21"] {
    offer_each(tab, [five_offers[i]])
    expect tally(tab) == "{count} pairs fit so far"
  }

  tab.reload()
  expect customer_name(tab) == "Captain Pike" and refusals(tab) == five_refusals
  expect tally(tab) == "21 pairs fit so far" and place_in_hand(tab) == "Shelf 88, place 43"
  offer_each(tab, [at(51, 21), at(85, 89)])

  for _ in 0..2 { tab.reload() }
  settle()
  expect tab.has_text(css(".rating"), "found in 6 offers.") and book(tab) == one_sale
  expect place_in_hand(tab) == "Shelf 85, place 89"

  tab.click("Serve the next")
  tab.reload()
  expect customer_name(tab) == "Lulu Marchetti" and is_fresh(tab) and book(tab) == one_sale
  expect place_in_hand(tab) == "Shelf 51, place 51"
}

test "a page that's closed and opened again has the same lights from its first frame" {
  set_time_limit(2m)
  tab = open_kept(kept_visit())
  offer_each(tab, [at(51, 21)])
  wait(2s)
  before = lights(tab, at(51, 21))
  tab.close()
  expect lights(open_shop(), at(51, 21)) == before
}

test "two tabs share the offers and the sale, and each keeps its own glass" {
  set_time_limit(3m)
  tabs = [open_kept(kept_visit()), open_shop()]
  offer_each(tabs[0], five_offers[..3])
  offer_each(tabs[1], five_offers[3..])
  expect tabs.all(tab => refusals(tab) == five_refusals)
  expect tabs.map(place_in_hand) == ["Shelf 90, place 25", "Shelf 88, place 43"]

  for tab in tabs { offer_each(tab, [at(85, 89)]) }
  expect tabs.map(book) == [one_sale, one_sale]
}

test "if what's kept can't be a search, a new customer comes in and stays, and the book is intact" {
  set_time_limit(3m)
  pair = `{"height":1,"openness":2,"heel":3,"color":4,"sole":5,"toe":6}`
  ledger = `{"sold":1,"fewest_offers":6,"latest":[PAIR]}`.replace("PAIR", pair)
  damaged = [
    kept_visit().first_bytes(40),
    kept_visit(wanted: 10_000, refused: [7]),
    kept_visit(refused: [7, -1]),
    kept_visit(refused: [7, 7]),
    kept_visit(refused: [7, 8488]),
    kept_visit(refused: [7]).replace("pike", "nobody"),
  ]

  for text in damaged {
    tab = open_blank_tab()
    tab.store(:local, "ledger", ledger)
    tab.store(:local, "search", text)
    tab.visit("/")
    expect is_fresh(tab) and book(tab) == one_sale and tab.stored(:local, "ledger") == ledger

    kept = tab.stored(:local, "search")
    tab.reload()
    expect kept != text and tab.stored(:local, "search") == kept
    tab.close()
  }
}

test "a new customer also comes in if it's damaged while the page is open" {
  set_time_limit(2m)
  tab = open_kept(kept_visit())
  tab.press("enter")
  tab.store(:local, "search", "?")
  expect is_fresh(tab) and make_sale(tab).last() != at(85, 89)
}

test "a tab that has missed another's offer doesn't take it back" {
  set_time_limit(2m)
  tab = open_kept(kept_visit())
  tab.store(:local, "search", kept_visit(refused: [5020]), is_heard: false)
  offer_each(tab, [at(58, 18)])
  expect refusals(tab) == five_refusals[3..]
}

test "two tabs that save an offer each in the same instant end up with both" {
  set_time_limit(2m)
  tabs = [open_kept(kept_visit()), open_shop()]
  offer_each(tabs[0], [at(58, 18)])

  // This is the save of a tab that hadn't yet heard of that offer.
  tabs[0].store(:local, "search", kept_visit(refused: [5020]))
  tabs[1].reload()
  expect tabs.all(tab => refusals(tab) == five_refusals[3..])
}

test "a sale counts once, even if another tab saves over it or a reload finds it unsaved" {
  set_time_limit(2m)
  tab = open_kept(kept_visit())
  offer_each(tab, [at(85, 89)])
  tab.store(:local, "search", kept_visit(refused: [5020]))
  tab.reload()
  expect tab.is_visible("Next customer") and refusals(tab).is_empty()

  tab.store(:local, "search", kept_visit(), is_heard: false)
  tab.reload()
  expect is_fresh(tab)
  offer_each(tab, [at(85, 89)])
  expect tab.is_visible("Next customer") and book(tab) == "1 sold, the quickest in 1 offer"
}

test "an offer that there was no room to keep reaches the other tabs once there is" {
  set_time_limit(2m)
  tabs = [open_kept(kept_visit()), open_shop()]
  tabs[0].set_storage_full(true)
  offer_each(tabs[0], [at(58, 18)])
  expect refusals(tabs[0]).size == 1 and is_fresh(tabs[1])

  tabs[0].set_storage_full(false)
  offer_each(tabs[1], [at(51, 21)])
  expect tabs.all(tab => refusals(tab) == five_refusals[3..])
}

test "a tab that has missed a new customer neither wastes an offer on them nor sends them away" {
  set_time_limit(2m)
  tab = open_kept(kept_visit())
  button = each("Offer this pair", "Next customer")
  if button == "Next customer" { offer_each(tab, [at(85, 89)]) }
  next = kept_visit(wanted: 12, refused: [5020], id: "second")
  tab.store(:local, "search", next, is_heard: false)
  tab.click(button)
  if button == "Next customer" { tab.press("enter") }
  expect refusals(tab).size == 1 and tab.stored(:local, "search") == next
}

test "the wall shows another tab's search, even if it has as many refusals and the same lights" {
  set_time_limit(2m)
  tab = open_kept(kept_visit())
  tab.click("Dim the pairs that are ruled out")
  for place in [7, 5151] {
    tab.store(:local, "search", kept_visit(refused: [place], id: "{place}"))
    settle()
    expect has_number(tab, mesh_on(5050), 5151) == (place == 5151)
  }
}

test "when nothing can be stored, the counter says so and the game plays on" {
  set_time_limit(2m)
  tab = open_blank_tab()
  tab.set_storage_full(true)
  tab.visit("/")
  tab.set_frame_rate(2)
  tab.press("enter")
  expect refusals(tab).size == 1 and is_warning(tab)

  tab.reload()
  expect is_fresh(tab)
  offers = make_sale(tab).size
  expect book(tab) == "1 sold, the quickest in {offers} offers" and is_warning(tab)
  tab.click("Next customer")
  expect is_fresh(tab) and speech(tab).contains("Show me any pair")
}

test "the warning lasts until there's room, and then the day, the book and the best day are saved" {
  set_time_limit(2m)
  tab = open_kept(kept_day())
  tab.press("enter")
  expect not is_warning(tab)

  tab.set_storage_full(true)
  offer_each(tab, [at(85, 89)])
  for label in ["Close early", "Close now", "Start another day"] { tab.click(label) }
  tab.press("l")
  wait(5s)
  expect is_warning(tab)

  tab.set_storage_full(false)
  wait(2s)
  expect not is_warning(tab)
  tab.reload()
  expect points(tab) == 14 and book(tab) == "1 sold, the quickest in 2 offers"
  expect tab.stored(:local, "best_day") == "75"
}

test "a book that couldn't be saved never erases another tab's, and the warning stays" {
  set_time_limit(2m)
  tab = open_kept(kept_visit())
  tab.set_storage_full(true)
  offer_each(tab, [at(85, 89)])
  tab.set_storage_full(false)
  tab.store(:local, "ledger", `{"sold":5,"fewest_offers":6,"latest":[]}`)
  wait(2s)
  expect is_warning(tab)
  tab.reload()
  expect book(tab) == "5 sold, the quickest in 6 offers" and not is_warning(tab)
}
