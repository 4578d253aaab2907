// What happens to the clerk's place when the mouse goes from the wall to the counter.
import test_tabs { BrowserTab, css }
import ./helpers { at, offer_each, open_known_search, place_in_hand, point_mouse, remarks, settle }
import ./point { Point }

with test_tabs

fn pass_over(tab: BrowserTab, spot: Point) {
  point_mouse(tab, spot)
  settle()
}

test "after the mouse has crossed the wall, the nearest pair is measured from the last offer" {
  set_time_limit(2m)
  tab = open_known_search(width: 1440, height: 900)
  offer_each(tab, [at(51, 21)])
  pass_over(tab, point.at(0.99, 0.5))
  expect place_in_hand(tab) == "Shelf 51, place 100"
  tab.hover("Go to the nearest")
  expect place_in_hand(tab) == "Shelf 51, place 21" and remarks(tab).size == 1

  tab.click("Go to the nearest")
  expect place_in_hand(tab) == "Shelf 58, place 18"
  pass_over(tab, point.at(0.8, 0.2))
  expect place_in_hand(tab) != "Shelf 58, place 18"
  tab.hover(css(".bubble"))
  expect place_in_hand(tab) == "Shelf 58, place 18"
}
