// Ordinary play in several tabs of one browser, which share a search.
import random
import test_tabs { BrowserTab, css, role, wait }
import ./helpers {
  agrees, at, book, canvas, dimming_switch, five_offers, five_refusals, has_number, kept_visit,
  make_sale, mesh_on, offer_each, open_kept, open_shop, place_in_hand, refusals, remarks, settle,
  slot_in_hand,
}
import ./slot { Slot }
import ./wall { Wall }

with test_tabs

test "two tabs share the offers and the sale, and each keeps its own glass" {
  set_time_limit(3m)
  tabs = [open_kept(kept_visit()), open_shop()]
  offer_each(tabs[0], five_offers[..3])
  offer_each(tabs[1], five_offers[3..])
  expect tabs.all(tab => refusals(tab) == five_refusals)
  expect tabs.map(place_in_hand) == ["Shelf 90, place 25", "Shelf 88, place 43"]

  for tab in tabs { offer_each(tab, [at(85, 89)]) }
  expect tabs.all(tab => book(tab) == "1 sold, the quickest in 6 offers")
}

test "a tab that has missed another's offer doesn't take it back" {
  set_time_limit(2m)
  tab = open_kept(kept_visit())
  tab.store(:local, "search", kept_visit(refused: [5020]), is_heard: false)
  offer_each(tab, [at(58, 18)])
  expect refusals(tab) == five_refusals[3..]
}

test "two tabs that save an offer each in the same instant end up with both" {
  set_time_limit(2m)
  tabs = [open_kept(kept_visit()), open_shop()]
  offer_each(tabs[0], [at(58, 18)])

  // This is the save of a tab that hadn't yet heard of that offer.
  tabs[0].store(:local, "search", kept_visit(refused: [5020]))
  tabs[1].reload()
  expect tabs.all(tab => refusals(tab) == five_refusals[3..])
}

test "a tab that has missed a new customer neither wastes an offer on them nor sends them away" {
  set_time_limit(2m)
  tab = open_kept(kept_visit())
  button = each("Offer this pair", "Next customer")
  if button == "Next customer" { offer_each(tab, [at(85, 89)]) }
  next = kept_visit(wanted: 12, refused: [5020], id: "second")
  tab.store(:local, "search", next, is_heard: false)
  tab.click(button)
  if button == "Next customer" { tab.press("enter") }
  expect refusals(tab).size == 1 and tab.stored(:local, "search") == next
}

test "the wall shows another tab's search, even if it has as many refusals and the same lights" {
  set_time_limit(2m)
  tab = open_kept(kept_visit())
  tab.click(dimming_switch)
  for place in [7, 5151] {
    tab.store(:local, "search", kept_visit(refused: [place], id: "{place}"))
    settle()
    expect has_number(tab, mesh_on(5050), 5151) == (place == 5151)
  }
}

test "two tabs that are open together both get their sales into the book" {
  set_time_limit(3m)
  tabs = [open_shop(), open_shop()]
  for tab in tabs { tab.set_frame_rate(1) }
  first = make_sale(tabs[0])
  tabs[1].click("Next customer")
  fewest = min(first.size, make_sale(tabs[1]).size)
  settle()
  for tab in tabs {
    expect book(tab) == "2 sold, the quickest in {fewest} offers"
  }
}

// All that the counter says of the search and of the sales book.
fn standing(tab: BrowserTab) -> List<Text> {
  tab.texts(css(".sales-book, .bubble, .tally p, .refusals li, .ticket button"))
}

test "wherever the reloads fall and whichever tab is used, each search goes on to one sale" {
  set_time_limit(5m)
  var rng = random.new(each(1, 2))
  shelves = Wall(wall.shop_seed)
  tabs = [open_shop(), open_shop()]
  for tab in tabs { tab.set_frame_rate(1) }

  var offered = List<Slot>(), is_over = false, sales = List<Int>()
  while sales.size < 2 {
    which = rng.below(2)
    (tab, other) = (tabs[which], tabs[1 - which])
    (before, other_place) = (standing(tab), slot_in_hand(other))
    if rng.below(4) == 0 {
      tab.reload()
      expect standing(tab) == before and slot_in_hand(tab) == (offered.last() else 5050)
    } else if is_over {
      tab.click(if tab.is_visible(role(:dialog)) { "Serve the next" } else { "Next customer" })
      wait(500ms)
      (offered, is_over) = ([], false)
    } else {
      tab.press_in(canvas, "n")
      place = slot_in_hand(tab)
      tab.press("enter")
      is_over = tab.is_visible("Next customer")
      if is_over {
        sales.push(offered.size + 1)
        for i, words in remarks(tab) {
          expect agrees(words, shelves.at(offered[i]), shelves.at(place))
        }
      }

      offered.push(place)
    }

    expect standing(other) == standing(tab) and slot_in_hand(other) == other_place
    expect remarks(tab).size == offered.size - (if is_over { 1 } else { 0 })
    if sales.min() is some(fewest) {
      expect book(tab) == "{sales.size} sold, the quickest in {fewest} offers"
    }
  }
}
