import test_tabs { BrowserTab, css }
import ./helpers {
  at, canvas, five_offers, go_to, is_warning, kept_day, kept_turn, kept_visit, offer_each,
  open_kept, quick_sales, speech, wishes,
}
import ./kind
import ./shoe { Trait }
import ./wall { Wall }

with test_tabs

fn is_looking(tab: BrowserTab, mood: Str) -> Bool {
  tab.attribute(css(".portrait"), "aria-label") == "Captain Pike, looking {mood}"
}

test "the customer's words and face follow each offer, and a reload goes back to the last refusal" {
  set_time_limit(2m)
  tab = open_kept(kept_visit())
  reactions = [
    ("Oh, heavens, no.", "appalled"),
    ("Goodness, no.", "appalled"),
    ("Nothing like them.", "appalled"),
    ("Oh, heavens, no.", "appalled"),
    ("No, but keep going.", "doubtful"),
  ]

  for i, (opening, mood) in reactions {
    offer_each(tab, [five_offers[i]])
    expect speech(tab).starts_with(opening) and is_looking(tab, mood)
  }

  offer_each(tab, [at(51, 21)])
  expect speech(tab) == "You’ve shown me those. Mine had a much lower heel."
  tab.reload()
  expect speech(tab) == "No, but keep going. Mine had a thinner sole."
  expect is_looking(tab, "doubtful")
}

fn is_in_view(tab: BrowserTab, target: Str, width: Int, height: Int) -> Bool {
  box = tab.bounding_box(target)
  box.height > 0.0
    and 0.0 <= box.x <= F64(width) - box.width
    and 0.0 <= box.y <= F64(height) - box.height
}

const gauges: List<Text> = Trait.all.map(which => css(".gauge-{which.name}"))

const top = css("h1")

const latest_refusals: List<Text> = [
  css(".refusals li:nth-child(1)"),
  css(".refusals li:nth-child(2)"),
]

const day_parts: List<Text> = [css(".memory"), css(".patience"), css(".takings"), css(".lamp")]

// Full storage adds a line to the counter, so these try with that.
test "at 1366 by 650, the latest two refusals show without scrolling, and so do a day's parts" {
  set_time_limit(3m)
  is_day = each(false, true)
  tab = open_kept(if is_day { kept_day() } else { kept_visit() }, width: 1366, height: 650)
  tab.set_storage_full(true)
  offer_each(tab, five_offers[..3])
  tab.press("enter")
  for target in [top] + latest_refusals { expect is_in_view(tab, target, 1366, 650) }
  if is_day {
    expect day_parts.all(target => is_in_view(tab, target, 1366, 650))
  }
}

fn check_phone(tab: BrowserTab) {
  others = [top, css(".bubble"), canvas, css(".in-hand"), "Offer this pair"]
  for target in others + day_parts + gauges { expect is_in_view(tab, target, 390, 800) }
  expect not tab.overflows_horizontally(css("html"))
  expect tab.bounding_box(canvas).height >= 358.0
}

test "at 390 by 800, each customer's words, the day, the wall and six gauges are all in view" {
  set_time_limit(3m)
  tab = open_kept(kept_day(), width: 390, height: 800)
  for i, wanted in wishes {
    tab.store(:local, "search", kept_day(quick_sales(i) + [kept_turn(wanted)]))
    check_phone(tab)
  }

  go_to(tab, wishes[3])
  check_phone(tab)
}

test "at 390 by 800, a day stays in view with the longest memory, the longest name and a warning" {
  set_time_limit(3m)
  tab = open_kept(kept_day(), width: 390, height: 800)
  longest = Wall(wall.shop_seed).pairs
    .find_where(pair => { kind.describe(pair) == "Tangerine dancing sandals" })

  go_to(tab, longest else panic("it's on the wall"))
  tab.set_storage_full(true)
  for key in ["l", "enter", "enter"] {
    tab.press(key)
    expect is_warning(tab)
    check_phone(tab)
  }
}

test "the summary's buttons are in view at both sizes" {
  set_time_limit(3m)
  (width, height) = each((1366, 650), (390, 800))
  tab = open_kept(kept_day(), width: width, height: height)
  tab.store(:local, "search", kept_day(quick_sales(2), is_closed: true))
  for target in [css(".summary h2"), "Back to ordinary play", "Start another day"] {
    expect is_in_view(tab, target, width, height)
  }
}
