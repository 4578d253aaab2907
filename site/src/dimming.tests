// The switch for the dimming, which the browser keeps.
import test_tabs { BrowserTab, wait }
import ./helpers {
  at, five_offers, lights, offer_each, open_known_search, open_shop, points, settle, tally,
}

with test_tabs

const switch = "Dim the pairs that are ruled out"

test "the switch stays off after a reload and in a second tab, which can turn it on for both" {
  set_time_limit(3m)
  tab = open_known_search()
  tab.click(switch)
  offer_each(tab, five_offers)
  wait(2s)
  undimmed = lights(tab, at(88, 43))

  tab.reload()
  expect not tab.is_checked(switch) and lights(tab, at(88, 43)) == undimmed
  tabs = [tab, open_shop()]
  tabs[1].set_frame_rate(2)
  for it in tabs {
    expect not it.is_checked(switch) and tally(it) == "21 pairs fit so far"
    expect lights(it, at(88, 43)) == undimmed
  }

  tabs[1].click(switch)
  wait(2s)
  expect tabs.all(it => it.is_checked(switch) and lights(it, at(88, 43)) != undimmed)
  expect lights(tabs[0], at(88, 43)) == lights(tabs[1], at(88, 43))
}

test "the lamp takes the switch's place in a day, and the switch is still off afterwards" {
  set_time_limit(2m)
  tab = open_known_search()
  for label in [switch, "Start a day"] { tab.click(label) }
  tab.reload()
  undimmed = lights(tab, 5050)
  tab.click("Light the lamp")
  settle()
  expect lights(tab, 5050) != undimmed and points(tab) == 14

  for label in ["Close early", "Close now", "Back to ordinary play"] { tab.click(label) }
  expect not tab.is_checked(switch)
}
