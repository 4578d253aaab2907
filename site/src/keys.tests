import test_tabs
import ./helpers { mesh_on, open_shop, point_mouse, remarks }

with test_tabs

test "Enter offers the pair under the mouse, after the counter's button has been used" {
  set_time_limit(2m)
  tab = open_shop()
  tab.click("Offer this pair")
  point_mouse(tab, mesh_on(5050).outline(4949).middle())
  tab.press("enter")
  expect remarks(tab).size == 2
}
