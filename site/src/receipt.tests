import test_tabs { css, open_blank_tab, role, wait }
import ./dyes
import ./helpers {
  at, book, canvas, color_at, first_places, kept_day, kept_turn, make_sale, mesh_on, open_kept,
  open_shop, place_in_hand, point_mouse, points, remarks, settle, speech,
}
import ./point
import ./wall { Wall }

with test_tabs

test "the receipt has the pair and the number of offers, and the book outlasts a reload" {
  set_time_limit(2m)
  tab = open_shop()
  first = make_sale(tab)
  settle()
  expect tab.texts(css(".receipt h2"))
    == [kind.describe(Wall(wall.shop_seed).at(first[first.size - 1]))]
  expect tab.has_text(css(".rating"), "found in {first.size} offers.")
  expect tab.count(css(".earlier .showcase")) == 0

  tab.press("enter")
  expect not tab.is_visible(role(:dialog)) and remarks(tab).is_empty() and tab.is_focused(canvas)
  second = make_sale(tab)
  settle()
  expect tab.count(css(".earlier .showcase")) == 2

  tab.reload()
  expect book(tab) == "2 sold, the quickest in {min(first.size, second.size)} offers"
}

test "a sale counts once, however often the pair is offered, and its receipt can be put away" {
  set_time_limit(2m)
  tab = open_shop()
  offers = make_sale(tab).size
  tab.press("enter")
  settle()
  expect tab.is_visible(role(:dialog))
  tab.click("Look at the wall")
  tab.press_in(canvas, "enter")
  settle()
  expect not tab.is_visible(role(:dialog))
  expect book(tab) == "1 sold, the quickest in {offers} offers"
}

test "a receipt doesn't turn up after the next customer has come in" {
  set_time_limit(2m)
  tab = open_shop()
  _ = make_sale(tab)
  tab.click("Next customer")
  settle()
  expect not tab.is_visible(role(:dialog)) and speech(tab).contains("Show me any pair")
}

test "a double click neither skips the receipt nor wastes the next customer's first offer" {
  set_time_limit(2m)
  tab = open_shop()
  for _ in 0..25 {
    tab.press("n")
    refusal_count = remarks(tab).size
    tab.double_click("Offer this pair")
    if remarks(tab).size == refusal_count { break }
  }

  settle()
  expect tab.is_visible(role(:dialog))
  tab.double_click("Serve the next")
  expect remarks(tab).is_empty() and speech(tab).contains("Show me any pair")
}

test "a second Enter on the receipt doesn't waste the next customer's first offer" {
  set_time_limit(2m)
  tab = open_shop()
  _ = make_sale(tab)
  settle()
  for _ in 0..2 { tab.press("enter") }
  expect remarks(tab).is_empty() and speech(tab).contains("Show me any pair")
}

test "a damaged sales book is started afresh" {
  set_time_limit(2m)
  tab = open_blank_tab()
  tab.store(:local, "ledger", `{"sold":3,"fewest_offers":4,"latest":[{"height":99}]}`)
  tab.visit("/")
  expect book(tab) == "Glide along the wall, and find the one."
}

test "when a click sends the customer away, the glass gets to the wanted pair in every tab" {
  set_time_limit(3m)
  tabs = [open_kept(kept_day([kept_turn(at(85, 89), refused: first_places(14))])), open_shop()]
  tab = tabs[0]
  point_mouse(tab, mesh_on(13).outline(113).middle())
  tab.pointer_down()
  tab.pointer_up()

  // The hand on the mouse isn't quite still.
  point_mouse(tab, mesh_on(13).outline(114).middle())
  expect speech(tab).starts_with("I’m out of patience.") and not tab.is_visible("Offer this pair")
  wait(2s)
  expect tabs.all(it => place_in_hand(it) == "Shelf 85, place 89")

  shelves = Wall(wall.shop_seed)
  niches = [113, at(85, 89)].map(place => dyes.of(shelves.at(place).color).niche)
  shown =
    [1, 2].map(i => color_at(tab, point.at(0.85, 0.3), target: css("figure:nth-child({i}) canvas")))
  expect shown == niches and niches[0] != niches[1]

  tab.click("Look at the wall")
  point_mouse(tab, mesh_on(at(85, 89)).outline(at(85, 88)).middle())
  expect place_in_hand(tab) == "Shelf 85, place 88"
  tab.click("Next customer")
  expect tabs.all(it => points(it) == 14 and not it.is_visible(role(:dialog)))
}
