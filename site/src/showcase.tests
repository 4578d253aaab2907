import test_tabs { BrowserTab, css }
import ./dyes
import ./helpers { canvas, color_at, go_to, make_sale, open_shop, settle }
import ./wall { Wall }

with test_tabs

const showcase = css(".in-hand canvas")

// The first row of pixels in which a leg stands out from the bare wall at the right.
fn top_of_pair(tab: BrowserTab) -> Int {
  box = tab.bounding_box(showcase)
  for y in 0..box.height.to_int_clamped() {
    bare = tab.color_at(showcase, box.width * 0.95, F64(y))
    for x in 0..(box.width * 0.5).to_int_clamped() by 3 {
      if tab.color_at(showcase, F64(x), F64(y)) != bare { return y }
    }
  }

  panic("no pair is drawn")
}

test "on the counter, a boot that's a step taller is drawn taller, and isn't cut off" {
  set_time_limit(2m)
  tab = open_shop()
  shelves = Wall(wall.shop_seed)

  // The wall has each of these in several heights, and all are shrunk to fit.
  heeled = Shoe { height: 6, openness: 5, heel: 8, color: 5, sole: 5, toe: 9 }
  strapped = Shoe { height: 5, openness: 6, heel: 8, color: 6, sole: 6, toe: 8 }
  riding = Shoe { height: 6, openness: 0, heel: 2, color: 5, sole: 1, toe: 4 }
  for (boot, tallest) in [(heeled, 8), (strapped, 8), (riding, 9)] {
    var tops = List<Int>()
    for height in boot.height..=tallest {
      go_to(tab, shelves.pairs.find(Shoe { ..boot, height }) else panic("it's on the wall"))
      tops.push(top_of_pair(tab))
    }

    for i in 1..tops.size { expect 0 < tops[i] <= tops[i - 1] - 2 }
  }
}

test "the list of refusals and the receipt show the pairs that were offered" {
  set_time_limit(2m)
  tab = open_shop()
  shelves = Wall(wall.shop_seed)
  niches = make_sale(tab).map(place => dyes.of(shelves.at(place).color).niche).reversed()
  expect Set.of(niches).size >= 3
  settle()

  above_toes = point.at(0.85, 0.3)
  expect color_at(tab, above_toes, target: css(".receipt > canvas")) == niches[0]
  tab.click("Look at the wall")
  for row in 1..niches.size {
    listed = css(".refusals li:nth-child({row}) canvas")
    expect color_at(tab, above_toes, target: listed) == niches[row]
  }
}
