import test_tabs { BrowserTab, css, wait }
import ./dyes
import ./fisheye { Mesh }
import ./helpers {
  agrees, at, backdrop, canvas, color_at, dimming_switch, kept_visit, make_sale, mesh_on,
  offer_each, open_kept, open_shop, points, remarks, settle, slot_in_hand, tally,
}
import ./wall { Wall }

with test_tabs

fn is_lit(tab: BrowserTab, shelves: Wall, focus: Int, place: Int) -> Bool {
  color_at(tab, backdrop(mesh_on(focus), place)) == dyes.of(shelves.at(place).color).niche
}

test "the count and the lights go by the remarks, unless the dimming is turned off" {
  set_time_limit(2m)
  tab = open_shop()
  shelves = Wall(wall.shop_seed)
  expect tally(tab) == "10,000 pairs fit so far"

  tab.press("enter")
  tab.click("Go to the nearest")
  second = slot_in_hand(tab)
  tab.press("enter")
  said = remarks(tab)
  agreeing = shelves.pairs.map(
    pair => agrees(said[0], shelves.at(5050), pair) and agrees(said[1], shelves.at(second), pair)
  )
  expect agrees(said[0], shelves.at(5050), shelves.at(second))
  expect tally(tab) == "{agreeing.count(is_fit => is_fit).with_commas()} pairs fit so far"

  tab.press("n")
  settle()
  focus = slot_in_hand(tab)
  nearby = [focus, focus - 1, focus + 1, focus - 100, focus + 100, focus - 101, focus + 101]
  expect nearby.map(place => is_lit(tab, shelves, focus, place))
    == nearby.map(place => agreeing[place])
  expect agreeing[focus] and nearby.any(place => not agreeing[place])

  tab.click(dimming_switch)
  settle()
  expect nearby.all(place => is_lit(tab, shelves, focus, place))
}

// The brightest of a few places in a row, so that it isn't just a dark shoe.
fn brightness_near(tab: BrowserTab, mesh: Mesh, place: Int) -> Int {
  colors = [place - 1, place, place + 1].map(near => color_at(tab, backdrop(mesh, near)))
  colors.map(color => color[1..3].parse_digits(16) else 0).max() else 0
}

test "far from the glass, the wall is lit where pairs fit and dark where they don't" {
  set_time_limit(2m)
  tab = open_shop()
  tab.press("enter")
  settle()
  (shelves, mesh, said) = (Wall(wall.shop_seed), mesh_on(5050), remarks(tab)[0])
  agreeing = shelves.pairs.map(pair => agrees(said, shelves.at(5050), pair))

  // These are clear of the signs and the ladder.
  places = [2008, 2015, 2577, 2590, 7008, 7080, 9035, 9085]
  expect places.any(place => agreeing[place]) and places.any(place => not agreeing[place])
  for place in places {
    expect (brightness_near(tab, mesh, place) > 100) == agreeing[place - 1..place + 2].has(true)
  }
}

test "the lights come back on for the next customer" {
  set_time_limit(2m)
  tab = open_shop()
  _ = make_sale(tab)
  expect tally(tab) == "1 pair fits so far"
  settle()
  (shelves, focus) = (Wall(wall.shop_seed), slot_in_hand(tab))
  neighbor = if focus % 100 == 0 { focus + 1 } else { focus - 1 }
  expect is_lit(tab, shelves, focus, focus) and not is_lit(tab, shelves, focus, neighbor)

  tab.click("Serve the next")
  settle()
  expect tally(tab) == "10,000 pairs fit so far" and is_lit(tab, shelves, focus, neighbor)
}

test "pressing a trait maps it on the wall, and pressing it again puts the colors back" {
  set_time_limit(2m)
  tab = open_shop()
  shelves = Wall(wall.shop_seed)
  tab.click("Toe")
  tab.click("Heel")
  settle()
  for place in [4950, 5049, 5050, 5051, 5150] {
    expect color_at(tab, backdrop(mesh_on(5050), place)) == dyes.trend_color(shelves.at(place).heel)
  }

  tab.click("Heel")
  settle()
  expect is_lit(tab, shelves, 5050, 5050)
}

fn pressed_traits(tab: BrowserTab) -> List<Text> { tab.texts(css(".gauge [aria-pressed=true]")) }

test "a pressed trait outlasts a sale and a new day, but not a reload, and stays in its own tab" {
  set_time_limit(2m)
  tabs = [open_kept(kept_visit()), open_shop()]
  tabs[1].set_frame_rate(1)
  tabs[0].click("Heel")
  expect pressed_traits(tabs[0]) == ["Heel"] and pressed_traits(tabs[1]).is_empty()

  tabs[0].focus(canvas)
  offer_each(tabs[0], [at(85, 89)])
  settle()
  for button in ["Serve the next", "Start a day"] {
    expect pressed_traits(tabs[0]) == ["Heel"] and pressed_traits(tabs[1]).is_empty()
    tabs[0].click(button)
    wait(500ms)
  }

  expect tabs.all(tab => points(tab) == 15)
  expect pressed_traits(tabs[0]) == ["Heel"] and pressed_traits(tabs[1]).is_empty()
  tabs[0].reload()
  expect tabs.all(tab => pressed_traits(tab).is_empty())
}
