// The switch for the dimming, which the browser keeps.
import random
import test_tabs { BrowserTab, css, wait }
import ./helpers {
  at, dimming_switch, five_offers, kept_day, kept_turn, kept_visit, lights, offer_each, open_kept,
  open_shop, points, settle, tally,
}

with test_tabs

test "the switch stays off after a reload and in a second tab, which can turn it on for both" {
  set_time_limit(3m)
  tab = open_kept(kept_visit())
  tab.click(dimming_switch)
  offer_each(tab, five_offers)
  wait(2s)
  undimmed = lights(tab, at(88, 43))

  tab.reload()
  expect not tab.is_checked(dimming_switch) and lights(tab, at(88, 43)) == undimmed
  tabs = [tab, open_shop()]
  tabs[1].set_frame_rate(2)
  for it in tabs {
    expect not it.is_checked(dimming_switch) and tally(it) == "21 pairs fit so far"
    expect lights(it, at(88, 43)) == undimmed
  }

  tabs[1].click(dimming_switch)
  wait(2s)
  expect tabs.all(it => it.is_checked(dimming_switch) and lights(it, at(88, 43)) != undimmed)
  expect lights(tabs[0], at(88, 43)) == lights(tabs[1], at(88, 43))
}

test "the lamp takes the switch's place in a day, and the switch is still off afterwards" {
  set_time_limit(2m)
  tab = open_kept(kept_visit())
  for label in [dimming_switch, "Start a day"] { tab.click(label) }
  tab.reload()
  undimmed = lights(tab, 5050)
  tab.click("Light the lamp")
  settle()
  expect lights(tab, 5050) != undimmed and points(tab) == 14

  for label in ["Close early", "Close now", "Back to ordinary play"] { tab.click(label) }
  expect not tab.is_checked(dimming_switch)
}

type Step = flip | flip_in_other_tab | reload | lit_day

test "whatever came before, the wall's next frame is undimmed if the switch was left off" {
  set_time_limit(4m)
  var rng = random.new(each(1, 2))
  lit_turn = kept_turn(at(85, 89), refused: [5050], lightings: 1, is_lamp_lit: true)
  (search, day) = (kept_visit(refused: [5050]), kept_day([lit_turn]))
  (tab, other) = (open_kept(kept_visit()), open_shop())
  tab.set_frame_rate(10)
  other.set_frame_rate(1)
  tab.store(:local, "search", search)
  settle()
  dimmed = lights(tab, 5050)
  tab.click(dimming_switch)
  settle()
  undimmed = lights(tab, 5050)
  expect undimmed != dimmed

  var is_left_on = false, steps: List<Step> = List.filled_by(12, i => Step.all[i % Step.all.size])
  rng.shuffle(edit steps)
  for step in steps {
    match step {
      :flip => tab.click(dimming_switch)
      :flip_in_other_tab => other.click(dimming_switch)
      :reload => tab.reload()
      :lit_day => {
        tab.store(:local, "search", day)
        settle()
        expect lights(tab, 5050) != undimmed
        tab.store(:local, "search", search)
      }
    }

    if step is :flip | :flip_in_other_tab { is_left_on = not is_left_on }
    expect tab.is_checked(dimming_switch) == is_left_on
      and other.is_checked(dimming_switch) == is_left_on
    if not is_left_on {
      wait(100ms)
      expect (step, lights(tab, 5050) == undimmed) == (step, true)
    }

    settle()
    expect lights(tab, 5050) == (if is_left_on { dimmed } else { undimmed })
  }
}

test "the switch is on if what's kept can't be read, and can then be turned off for good" {
  set_time_limit(2m)
  tab = open_kept(kept_visit())
  for text in ["", "?", "0", "null", `"false"`] {
    tab.store(:local, "dimming", text)
    tab.reload()
    expect tab.is_checked(dimming_switch)
  }

  tab.click(dimming_switch)
  tab.reload()
  expect not tab.is_checked(dimming_switch)
}
