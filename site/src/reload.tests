import random
import test_tabs { BrowserTab, css, role, wait }
import ./helpers { agrees, canvas, open_shop, remarks, slot_in_hand }
import ./slot { Slot }
import ./wall { Wall }

with test_tabs

test "two refusals are still there after a reload" {
  set_time_limit(2m)
  tab = open_shop()
  for key in ["enter", "n", "enter"] { tab.press(key) }
  said = remarks(tab)
  tab.reload()
  expect said.size == 2 and remarks(tab) == said
}

// All that the counter says of the search and of the sales book.
fn standing(tab: BrowserTab) -> List<Text> {
  tab.texts(css(".takings, .bubble, .tally p, .refusals li, .ticket button"))
}

test "wherever the reloads fall and whichever tab is used, each search goes on to one sale" {
  set_time_limit(5m)
  var rng = random.new(each(1, 2))
  shelves = Wall(wall.shop_seed)
  tabs = [open_shop(), open_shop()]
  for tab in tabs { tab.set_frame_rate(1) }

  var offered = List<Slot>(), is_over = false, sales = List<Int>()
  while sales.size < 2 {
    which = rng.below(2)
    (tab, other) = (tabs[which], tabs[1 - which])
    (before, other_place) = (standing(tab), slot_in_hand(other))
    if rng.below(4) == 0 {
      tab.reload()
      expect standing(tab) == before and slot_in_hand(tab) == (offered.last() else 5050)
    } else if is_over {
      tab.click(if tab.is_visible(role(:dialog)) { "Serve the next" } else { "Next customer" })
      wait(500ms)
      (offered, is_over) = ([], false)
    } else {
      tab.press_in(canvas, "n")
      place = slot_in_hand(tab)
      tab.press("enter")
      is_over = tab.is_visible("Next customer")
      if is_over {
        sales.push(offered.size + 1)
        for i, words in remarks(tab) {
          expect agrees(words, shelves.at(offered[i]), shelves.at(place))
        }
      }

      offered.push(place)
    }

    expect standing(other) == standing(tab) and slot_in_hand(other) == other_place
    expect remarks(tab).size == offered.size - (if is_over { 1 } else { 0 })
    if sales.min() is some(fewest) {
      expect tab.texts(css(".takings")) == ["{sales.size} sold, the quickest in {fewest} offers"]
    }
  }
}
