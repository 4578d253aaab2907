// Neighbors on the wall look alike, so a few pixels can't tell whether each pair is drawn in its
// place. These read back thousands of places, and so cross the borders between colors many times.
import test_tabs { TestColor, wait }
import ./dyes
import ./helpers {
  at, bare_wood, go_to, kept_day, kept_turn, kept_visit, offer_each, open_kept, open_shop,
  quick_sales, settle, wishes,
}
import ./ladder { Ladder }
import ./picture { Picture }
import ./shoe { Shoe }

with test_tabs

fn lens_on(place: Slot, power: F64) -> Lens { Lens { focus: slot.middle_of(place), power } }

// The first place that's drawn wrongly.
fn first_wrong(places: [Slot], is_right: fn(Slot) -> Bool) -> Slot? {
  places.first_where(place => not is_right(place))
}

test "every place in view has its own pair's color, with the strongest glass near a corner" {
  set_time_limit(3m)
  tab = open_shop()
  go_to(tab, 303)
  for _ in 0..2 { tab.press("+") }
  settle()
  shelves = Wall(wall.shop_seed)
  seen = Picture(tab, shelves, lens_on(303, 14.0))
  expect first_wrong(seen.clear_places(), place => {
    seen.has_backdrop(place, dyes.of(shelves.at(place).color).niche)
  }) is none
}

// Of all the traits, the toe changes most from one pair to the next.
test "on a map of the toes, every place in view has its own pair's level" {
  set_time_limit(3m)
  tab = open_shop()
  tab.click("Toe")
  settle()
  shelves = Wall(wall.shop_seed)
  seen = Picture(tab, shelves, lens_on(5050, 11.0))
  expect first_wrong(seen.clear_places(), place => {
    seen.has_backdrop(place, dyes.trend_color(shelves.at(place).toe))
  }) is none
}

// The wall curves most sharply where the glass is near an edge, some way in from that edge.
test "with the glass low on the wall, the shelves above it aren't drawn over each other's places" {
  set_time_limit(3m)
  tab = open_shop()
  tab.set_frame_rate(1)
  tab.resize(2400, 1800)
  go_to(tab, 9650)
  for _ in 0..2 { tab.press("+") }
  wait(2s)
  shelves = Wall(wall.shop_seed)
  seen = Picture(tab, shelves, lens_on(9650, 14.0))
  places = seen.clear_places().filter(place => 68 <= place / 100 < 76)

  // This one spot is bare wall above the toes, and not the plank or the next pair.
  expect first_wrong(places, place => {
    seen.shows(place, dyes.of(shelves.at(place).color).niche, [0.78], [0.4], 4)
  }) is none
}

// Only these have enough plain leather to be told by its color when they're small.
fn is_closed_boot(pair: Shoe) -> Bool { pair.height >= 6 and pair.openness <= 1 }

// Any two leathers differ by more than twice this.
const leather_blur = 16

test "every closed boot stands in its own place, upright and with its toe to the right" {
  set_time_limit(3m)
  tab = open_shop()
  tab.set_frame_rate(1)
  tab.resize(2400, 1800)
  go_to(tab, 2050)
  for _ in 0..6 { tab.press("-") }
  wait(2s)
  shelves = Wall(wall.shop_seed)
  seen = Picture(tab, shelves, lens_on(2050, 3.0))
  boots = seen.clear_places().filter(place => is_closed_boot(shelves.at(place)))
  expect boots.size > 1000

  // The leg is at the upper left. The foot is lower and further right, wherever its heel puts it.
  foot_across = [0.54, 0.5, 0.58, 0.46, 0.42]
  foot_down = [0.78, 0.8, 0.76, 0.82, 0.74, 0.72, 0.7, 0.68]
  expect first_wrong(boots, place => {
    leather = dyes.of(shelves.at(place).color).leather
    seen.shows(place, leather, [0.32, 0.25, 0.4], [0.45, 0.35], leather_blur)
      and seen.shows(place, leather, foot_across, foot_down, leather_blur)
  }) is none
}

test "while the glass is moving, the enlarged pairs are still in their own places" {
  set_time_limit(3m)
  tab = open_shop()
  go_to(tab, 1545)
  settle()

  // The page's clock stops while the test looks, so this catches the glass a frame into its glide.
  tab.press("shift+right")
  wait(100ms)
  var ladder = Ladder(1545, 11.0)
  ladder.step(10, 0)
  ladder.glide(0.1)
  expect ladder.is_moving()

  shelves = Wall(wall.shop_seed)
  seen = Picture(tab, shelves, ladder.glass)
  enlarged =
    seen.clear_places().filter(place => narrowest(seen.mesh.outline(place)) >= smallest_painted)
  expect first_wrong(enlarged, place => {
    seen.has_backdrop(place, dyes.of(shelves.at(place).color).niche)
  }) is none

  boots = enlarged.filter(place => is_closed_boot(shelves.at(place)))
  expect boots.count(place => narrowest(seen.mesh.outline(place)) < smallest_sharp) > 50
  expect first_wrong(boots, place => {
    leather = dyes.of(shelves.at(place).color).leather
    seen.shows(place, leather, [0.35, 0.28, 0.42, 0.48], [0.65, 0.72, 0.55, 0.8], leather_blur)
  }) is none
}

// The colors at twenty spots of a place.
fn Picture.samples(self, place: Slot) -> List<TestColor> {
  [0.25, 0.5, 0.7, 0.85].flat_map(down => {
    [0.2, 0.35, 0.5, 0.65, 0.8].map(across => @color_in(place, point.at(across, down)))
  })
}

test "only the sold places are bare, near the glass or far off, whatever the lamp and the map do" {
  set_time_limit(3m)
  tab = open_kept(kept_day(quick_sales(3) + [kept_turn(wishes[3])]))
  go_to(tab, wishes[0])
  wait(2s)
  shelves = Wall(wall.shop_seed)
  seen = Picture(tab, shelves, lens_on(wishes[0], 11.0))
  expect first_wrong(seen.clear_places(), place => {
    wishes[..3].has(place) or seen.has_backdrop(place, dyes.of(shelves.at(place).color).niche)
  }) is none

  near = seen.samples(wishes[0])
  for button in ["Heel", "Light the lamp", "Heel"] {
    tab.click(button)
    wait(2s)
    expect seen.samples(wishes[0]) == near and seen.has_backdrop(wishes[0], bare_wood)
  }
}

test "a gap that's small enough to be copied is bare until the shop closes" {
  set_time_limit(3m)
  tab = open_kept(kept_day(quick_sales(1) + [kept_turn(wishes[1])]), width: 2400, height: 1800)
  tab.set_frame_rate(1)
  for _ in 0..6 { tab.press("-") }
  wait(2s)
  shelves = Wall(wall.shop_seed)
  seen = Picture(tab, shelves, lens_on(5050, 3.0))
  expect narrowest(seen.mesh.outline(wishes[0])) < smallest_painted
  for button in ["Heel", "Light the lamp", "Close early"] {
    expect seen.has_backdrop(wishes[0], bare_wood)
    tab.click(button)
    wait(2s)
  }

  for button in ["Close now", "Back to ordinary play", "Heel"] { tab.click(button) }
  wait(2s)
  expect seen.has_backdrop(wishes[0], dyes.of(shelves.at(wishes[0]).color).niche)
}

fn brightness(red: Int, green: Int, blue: Int) -> Int { (3 * red + 6 * green + blue) / 10 }

test "under the glass, dimmed boots have their true leather, on a wall that's duller than any lit one" {
  set_time_limit(3m)
  tab = open_kept(kept_visit())
  shelves = Wall(wall.shop_seed)

  // After these, the customer wants nothing tall.
  offer_each(tab, [at(51, 21), at(58, 18)])
  for color in [0, 4, 9] {
    focus = shelves.pairs.find_where(pair => is_closed_boot(pair) and pair.color == color)
      else panic("it's on the wall")
    go_to(tab, focus)
    wait(2s)
    seen = Picture(tab, shelves, lens_on(focus, 11.0))
    expect seen.shows(focus, dyes.of(color).leather, [0.32, 0.25, 0.4], [0.45, 0.35], 0)

    // The darkest lit wall has 168, and black leather has 27.
    TestColor { r, g, b, .. } = seen.color_in(focus, point.at(0.85, 0.3))
    expect 110 <= brightness(r, g, b) <= 135
  }
}
