import test_tabs { BrowserTab }
import ./dyes
import ./helpers { agrees, canvas, go_to, open_shop, remarks, settle, slot_in_hand }
import ./lens { Lens }
import ./picture { Picture, difference }
import ./slot { slot_count }
import ./wall { Wall }

with test_tabs

// The places whose pairs agree with all that the counter lists, as a player would work them out.
fn fitting(tab: BrowserTab, shelves: Wall, offered: [Slot]) -> List<Slot> {
  var places = List<Slot>.filled_by(slot_count, place => place)
  for i, words in remarks(tab) {
    places.retain(place => agrees(words, shelves.at(offered[i]), shelves.at(place)))
  }

  places
}

// Rolls the glass to the far side of the wall, so that the pairs round `place` are small.
fn look_away_from(tab: BrowserTab, shelves: Wall, place: Slot) -> Picture {
  focus = (if place / 100 < 50 { 8000 } else { 2000 }) + (if place % 100 < 50 { 80 } else { 20 })
  go_to(tab, focus)
  settle()
  Picture(tab, shelves, Lens { focus: slot.middle_of(focus), power: 11.0 })
}

fn is_within(seen: Picture, pixels: F64, spot: Point, places: [Slot]) -> Bool {
  places.any(place => (seen.middle_of(place) - spot).length() < pixels)
}

// Under the veil even white has less red than this, except where the glass thins it. The light of
// a neighbor may spill over one spot.
fn is_dark(seen: Picture, place: Slot) -> Bool {
  is_enlarged = seen.mesh.outline(place).size().x > 0.013
  spots = [point.at(0.7, 0.35), point.at(0.5, 0.55), point.at(0.88, 0.55)]
  spots.any(spot => seen.color_in(place, spot).r < (if is_enlarged { 145 } else { 100 }))
}

fn compass() -> List<Point> {
  List.filled_by(8, i => point.at((tau * F64(i) / 8.0).cos(), (tau * F64(i) / 8.0).sin()))
}

// A ring is too thin to fill a pixel, but it's still brighter than the dark wall or its own glow.
fn crosses_ring(tab: BrowserTab, middle: Point, way: Point) -> Bool {
  [7.0, 6.5, 7.5].any(radius => {
    Point { x, y } = middle + way * radius
    tab.color_at(canvas, x, y).r > 160
  })
}

test "after a remark, every place in view is lit if its pair fits, and dark if it doesn't" {
  set_time_limit(3m)
  tab = open_shop()
  shelves = Wall(wall.shop_seed)
  tab.press("enter")
  fits = Set.of(fitting(tab, shelves, [5050]))
  expect 500 < fits.size < 9500

  seen = look_away_from(tab, shelves, 5050)
  for place in seen.clear_places() {
    if is_within(seen, 16.0, seen.middle_of(place), [5050]) { continue }
    if fits.has(place) {
      expect seen.has_backdrop(place, dyes.of(shelves.at(place).color).niche)
    } else {
      expect is_dark(seen, place)
    }
  }
}

test "the last few pairs that fit each have a ring, and the rest of the wall is dark" {
  set_time_limit(3m)
  tab = open_shop()
  shelves = Wall(wall.shop_seed)
  var offered = List<Slot>()
  while fitting(tab, shelves, offered).size > 40 {
    tab.press("n")
    offered.push(slot_in_hand(tab))
    tab.press("enter")
    expect remarks(tab).size == offered.size
  }

  fits = fitting(tab, shelves, offered)
  seen = look_away_from(tab, shelves, fits[0])
  var ringed = 0
  for place in fits {
    // Part of a ring may be off the canvas.
    middle = seen.middle_of(place)
    ways = compass().filter(way => {
      spot = middle + way * 8.0
      0.0 < spot.x < seen.size.x and 0.0 < spot.y < seen.size.y
    })

    expect ways.all(way => crosses_ring(tab, middle, way))
    if ways.size >= 4 { ringed += 1 }
  }

  expect ringed >= 5
  marked = fits + offered

  // A number that's close to a ring may have moved aside.
  crowded = offered.filter(place => is_within(seen, 25.0, seen.middle_of(place), fits))
  for place in seen.clear_places() {
    spot = seen.middle_of(place)
    if is_within(seen, 16.0, spot, marked) or is_within(seen, 36.0, spot, crowded) { continue }
    expect is_dark(seen, place)
  }
}

// Whether there's a spot near the place with a number's red above, below and on both sides of it.
fn has_whole_number(seen: Picture, place: Slot) -> Bool {
  offsets = [0.0, 2.0, -2.0, 4.0, -4.0, 6.0, -6.0, 8.0, -8.0]
  offsets.any(across => offsets.any(down => {
    [point.at(1.0, 0.0), point.at(-1.0, 0.0), point.at(0.0, 1.0), point.at(0.0, -1.0)].all(way => {
      Point { x, y } = seen.middle_of(place) + point.at(across, down) + way * 5.5
      0.0 <= x < seen.size.x
        and 0.0 <= y < seen.size.y
        and difference(seen.tab.color_at(canvas, x, y), "#9c2338") < 30
    })
  }))
}

test "the number of a pair that was refused on the top shelf isn't cut off" {
  set_time_limit(2m)
  tab = open_shop()
  go_to(tab, 60)
  tab.press("enter")
  expect has_whole_number(look_away_from(tab, Wall(wall.shop_seed), 60), 60)
}

test "every refused pair's number is whole and beside it, at each edge and corner of the wall" {
  set_time_limit(3m)
  tab = open_shop()
  tab.set_frame_rate(2)
  places = [0, 30, 99, 3099, 9999, 9930, 9900, 3000]
  for place in places {
    go_to(tab, place)
    tab.press("enter")
  }

  expect remarks(tab).size == places.size
  seen = look_away_from(tab, Wall(wall.shop_seed), 0)
  expect places.filter(place => not has_whole_number(seen, place)).is_empty()
}
