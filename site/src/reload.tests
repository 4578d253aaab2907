import test_tabs
import ./helpers { open_shop, remarks }

with test_tabs

test "two refusals are still there after a reload" {
  set_time_limit(2m)
  tab = open_shop()
  for key in ["enter", "n", "enter"] { tab.press(key) }
  said = remarks(tab)
  tab.reload()
  expect said.size == 2 and remarks(tab) == said
}
