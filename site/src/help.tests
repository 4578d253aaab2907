import test_tabs { css, role, wait }
import ./helpers { open_shop, place_in_hand, remarks }

with test_tabs

test "the help lists the keys, and they don't reach the wall while it's open" {
  set_time_limit(2m)
  tab = open_shop()
  tab.click("How to play")
  tab.press("left")
  tab.press("enter")
  tab.click(css("summary"))
  expect tab.has_text(role(:dialog), "Nearest pair that fits")
  expect place_in_hand(tab) == "Shelf 51, place 51" and remarks(tab).is_empty()

  tab.press("escape")
  tab.press("left")
  tab.press("enter")
  expect place_in_hand(tab) == "Shelf 51, place 50" and remarks(tab).size == 1
}

test "a double click on the button that closes the help doesn't offer the pair behind it" {
  set_time_limit(2m)
  tab = open_shop()
  tab.click("How to play")
  wait(1s)
  tab.double_click("Back to the shop")
  expect not tab.is_visible(role(:dialog))
  expect remarks(tab).is_empty()
}

test "the help explains a day, and lists the lamp's key" {
  set_time_limit(2m)
  tab = open_shop()
  tab.click("How to play")
  tab.click(css("summary"))
  expect tab.texts(css(".help ul strong")) == ["Memory.", "The lamp.", "Patience.", "Pay.", "Gaps."]
  expect tab.has_text(css(".shortcuts"), "Light the lamp")
}
