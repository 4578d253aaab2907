import test_tabs { css }
import ./helpers { canvas, mesh_on, open_shop, point_mouse, remarks, speech }

with test_tabs

test "Enter offers the pair under the mouse, after the counter's button has been used" {
  set_time_limit(2m)
  tab = open_shop()
  tab.click("Offer this pair")
  point_mouse(tab, mesh_on(5050).outline(4949).middle())
  tab.press("enter")
  expect remarks(tab).size == 2
}

test "each press of Enter makes one offer, unless it's for a button that has the focus" {
  set_time_limit(2m)
  tab = open_shop()

  // A click on plain words leaves nothing with the focus.
  for offers, target in [canvas, css("h1"), css(".bubble p")] {
    tab.press("right")
    if target == canvas { tab.focus(target) } else { tab.click(target) }
    tab.key_down("enter")
    expect remarks(tab).size == offers + 1 and not speech(tab).starts_with("You’ve shown me those.")
    tab.key_repeat("enter")
    tab.key_up("enter")
    expect not speech(tab).starts_with("You’ve shown me those.")
  }

  tab.press("right")
  tab.press_in("Heel", "enter")
  expect tab.attribute("Heel", "aria-pressed") == "true" and remarks(tab).size == 3
  tab.press_in("Offer this pair", "enter")
  expect remarks(tab).size == 4 and not speech(tab).starts_with("You’ve shown me those.")
}
