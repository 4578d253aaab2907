// Where the clerk is on the wall, and the pair that she has in hand.
import ./fisheye { Mesh }
import ./ladder { Ladder }
import ./lens
import ./mouse
import ./point { Point }
import ./shoe { Shoe }
import ./shop
import ./slot { Slot }

const middle_place = 5050

fn first_place() -> Slot {
  shop.missed_pair else shop.search.latest_offer().map(((place, _)) => place) else middle_place
}

// A phone's wall is small, so it starts with the strongest lens.
var ladder = Ladder(first_place(), if Window.size().0 < 700 { lens.strongest } else { 11.0 })

pub live glass = @ladder.glass
pub live held = @ladder.held
pub live is_at_gap = shop.gaps.has(@held)
pub live pair_in_hand: Shoe? = if @is_at_gap { none } else { shop.shelves.at(@held) }
pub live is_moving = @ladder.is_moving()
pub live mesh = Mesh(@glass)

// While the counter says "Click to offer this pair", the mouse is on the pair that it shows.
tested claim if mouse.steering_spot is some(spot) { @mesh.place_under(spot) == @held }

pub fn offer(place: Slot) {
  if shop.offer(place) { @ladder.choose(place) }
}

// After either of these, a mouse that's lying on the wall mustn't take the pair back.
pub fn roll_to(place: Slot) {
  mouse.go_idle()
  @ladder.roll_to(place)
}

pub fn step(across: Int, down: Int) {
  mouse.go_idle()
  @ladder.step(across, down)
}

pub fn roll_back() { @ladder.roll_back() }
pub fn slide(shift: Point) { @ladder.slide(shift) }
pub fn zoom(factor: F64) { @ladder.zoom(factor) }

pub fn follow_mouse() {
  @ladder.tow(mouse.steering_spot else return)
  hold_pair_under_mouse()
}

pub fn hold_pair_under_mouse() {
  if mouse.find_place(@mesh) is some(place) { @ladder.hold(place) }
}

pub fn advance(seconds: F64) {
  if mouse.follow_wall(@mesh) is some(place) { @ladder.hold(place) }
  if not @is_moving { return }
  @ladder.glide(seconds)
  hold_pair_under_mouse()
}

// A hand is never quite still after a click, and would tow the glass straight back.
task reveal_missed_pair {
  restart on shop.missed_pair

  mouse.set_ignored(shop.missed_pair is not none)
  roll_to(shop.missed_pair else return)
  await sleep(1s)
  mouse.set_ignored(false)
}
