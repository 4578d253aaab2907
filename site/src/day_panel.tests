import test_tabs { BrowserTab, css, wait }
import ./dyes
import ./helpers {
  at, book, dimming_switch, first_places, is_lamp_lit, kept_day, kept_turn, kept_visit, mesh_on,
  offer_each, open_kept, open_shop, points, remarks, settle, slot_in_hand, takings,
}
import ./lens { Lens }
import ./picture { Picture }
import ./slot { Slot }
import ./wall { Wall }

with test_tabs

// How many of the places in view show their own color behind the pair, and how many don't. The
// glass has to be at rest on the pair in hand. Places that a number or the remark may hide are
// skipped.
fn bright_and_dim(tab: BrowserTab, refused: [Slot]) -> (Int, Int) {
  shelves = Wall(wall.shop_seed)
  seen = Picture(tab, shelves, Lens { focus: slot.middle_of(slot_in_hand(tab)), power: 11.0 })
  places = seen.clear_places().filter(place => {
    place % 7 == 0
      and refused.all(other => (seen.middle_of(place) - seen.middle_of(other)).length() > 130.0)
  })

  bright = places.count(place => seen.has_backdrop(place, dyes.of(shelves.at(place).color).niche))
  (bright, places.size - bright)
}

test "the wall is only dimmed while the lamp is lit, and clears in the first frame after a refusal" {
  set_time_limit(3m)
  tab = open_kept(kept_visit())
  if each(false, true) { tab.click(dimming_switch) }
  tab.store(:local, "search", kept_day())
  settle()
  expect bright_and_dim(tab, []).1 == 0

  tab.click("Light the lamp")
  settle()
  (bright, dim) = bright_and_dim(tab, [])
  expect bright > 50 and dim > 8 * bright

  tab.set_frame_rate(20)
  wait(500ms)
  tab.press("enter")
  wait(50ms)
  expect bright_and_dim(tab, [5050]).1 == 0
}

test "a trend can be mapped for nothing while the lamp is out" {
  set_time_limit(2m)
  tab = open_kept(kept_day())
  tab.click("Heel")
  settle()
  heel = Wall(wall.shop_seed).at(5050).heel
  expect helpers.color_at(tab, helpers.backdrop(mesh_on(5050), 5050)) == dyes.trend_color(heel)
  expect points(tab) == 15
}

test "a day can start before the first offer or after the sale, and each has new wishes" {
  set_time_limit(2m)
  tab = open_kept(kept_visit())
  expect tab.is_enabled("Start a day")
  tab.press("l")
  tab.press("enter")
  expect tab.is_disabled("Start a day") and points(tab) is none

  offer_each(tab, [at(85, 89)])
  tab.click("Start a day")
  tab.press("enter")
  expect points(tab) == 15 and remarks(tab).is_empty() and not tab.is_visible("Start a day")

  kept = tab.stored(:local, "search") else panic("the day is kept")
  wanted = kept.split_text(`"wanted":`).list()[1..].map(rest => rest.cut(',').0)
  expect Set.of(wanted).size == 6
}

test "a tab that has missed an offer doesn't start a day over it" {
  set_time_limit(2m)
  tab = open_kept(kept_visit())
  tab.store(:local, "search", kept_visit(refused: [5020]), is_heard: false)
  tab.click("Start a day")
  expect points(tab) is none and remarks(tab).size == 1
}

test "a tab that has missed the last point but one can't light the lamp" {
  set_time_limit(2m)
  tab = open_kept(kept_day([kept_turn(at(85, 89), refused: first_places(13))]))
  tab.store(
    :local,
    "search",
    kept_day([kept_turn(at(85, 89), refused: first_places(14))]),
    is_heard: false,
  )
  tab.click("Light the lamp")
  expect points(tab) == 1 and not is_lamp_lit(tab)
}

test "a save from a tab that's behind gives back no patience, and pays for no sale twice" {
  set_time_limit(2m)
  tabs = [open_kept(kept_day()), open_shop()]
  for key in ["enter", "l"] { tabs[0].press(key) }
  tabs[0].store(:local, "search", kept_day())
  tabs[1].reload()
  expect tabs.all(tab => points(tab) == 13 and is_lamp_lit(tab))

  offer_each(tabs[1], [at(85, 89)])
  tabs[0].store(:local, "search", kept_day())
  offer_each(tabs[0], [at(85, 89)])
  expect tabs.all(tab => takings(tab) == 70 and book(tab).starts_with("1 sold"))
}

test "nothing breaks under random clicks and keys during a day" {
  set_time_limit(3m)
  open_kept(kept_day([kept_turn(at(85, 89), refused: first_places(12))])).run_random_steps(25)
}
