// What happens when the browser has room for some of what's kept, and not for a day.
import test_tabs { BrowserTab, wait }
import ./helpers { at, offer_each, open_known_search, open_shop, points, remarks, text_of }

with test_tabs

// Chromium keeps this many characters for a site, counting the keys.
const quota = 5 * 1024 * 1024

fn leave_room(tab: BrowserTab, characters: Int) {
  tab.store(:local, "filler", "")
  used = tab.stored_keys(:local).sum(key => key.size + (tab.stored(:local, key) else "").size)
  tab.store(:local, "filler", "x".repeat(quota - used - characters))
}

fn make_room(tab: BrowserTab) { tab.store(:local, "filler", none) }

fn is_warning(tab: BrowserTab) -> Bool {
  tab.is_visible("Can’t save the game. A reload would lose progress.")
}

fn visitor(tab: BrowserTab) -> Text { text_of(tab, ".bubble h2") }
fn book(tab: BrowserTab) -> Text { text_of(tab, ".takings") }

fn open_two_tabs() -> (BrowserTab, BrowserTab) {
  (first, second) = (open_known_search(), open_shop())
  for tab in [first, second] { tab.set_frame_rate(1) }
  (first, second)
}

fn click_each(tab: BrowserTab, labels: [Str]) {
  for label in labels { tab.click(label) }
  wait(500ms)
}

fn has_okafor_at_13(tab: BrowserTab) -> Bool {
  visitor(tab).starts_with("Mrs. Okafor") and remarks(tab).size == 2 and points(tab) == 13
}

test "a day that can't be saved outlasts another tab's customer, who goes once there's room" {
  set_time_limit(3m)
  (a, b) = open_two_tabs()
  leave_room(a, 400)
  click_each(a, ["Start a day"])
  offer_each(a, [at(51, 51), at(51, 52)])
  expect has_okafor_at_13(a) and is_warning(a)

  for place in [at(9, 9), at(85, 89)] {
    offer_each(b, [place])
    expect has_okafor_at_13(a) and is_warning(a)
  }

  b.click("Next customer")
  expect has_okafor_at_13(a) and is_warning(a) and visitor(b) == "Lulu Marchetti"

  make_room(a)
  wait(5s)
  for is_reloaded in [false, true] {
    for tab in [a, b] {
      if is_reloaded { tab.reload() }
      expect has_okafor_at_13(tab) and not is_warning(tab) and book(tab).starts_with("1 sold")
    }
  }

  click_each(b, ["Close early", "Close now", "Back to ordinary play"])
  expect points(a) is none and visitor(a) == visitor(b)
}
