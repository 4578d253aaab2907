import test_tabs { css }
import ./helpers { agrees, open_shop, remarks }
import ./wall { Wall }

with test_tabs

test "the gauges show the pair in hand, and the levels that a remark leaves open" {
  set_time_limit(2m)
  tab = open_shop()
  shelves = Wall(wall.shop_seed)
  tab.press("enter")
  tab.press("shift+left")
  (said, refused, pair) = (remarks(tab)[0], shelves.at(5050), shelves.at(5040))
  held = [pair.height, pair.openness, pair.heel, pair.color, pair.sole, pair.toe]
  fitting = shelves.pairs.filter(other => agrees(said, refused, other))
  var narrowed = 0
  for i, which in Trait.all {
    scale = ".gauge-{which.name} .scale"
    expect tab.count(css("{scale} :nth-child({held[i] + 1}).held")) == 1
    if tab.count(css("{scale} .ruled-out")) == 0 { continue }
    narrowed += 1
    for level in 0..10 {
      is_open = tab.count(css("{scale} :nth-child({level + 1}).ruled-out")) == 0
      expect is_open == fitting.any(other => other.level(which) == level)
    }
  }

  expect narrowed == 1
}
