// Where the clerk is on the wall, and the mouse, fingers and keys that move her.
import browser
import page
import extra/gestures
import ./fisheye { Mesh }
import ./ladder { Ladder }
import ./lens
import ./point { Point }
import ./shoe { Shoe }
import ./shop
import ./slot { Slot }

const middle_place = 5050

fn first_place() -> Slot {
  shop.missed_pair else shop.search.latest_offer().map(((place, _)) => place) else middle_place
}

// A phone's wall is small, so it starts with the strongest lens.
var ladder = Ladder(first_place(), if Window.size().0 < 700 { lens.strongest } else { 11.0 })
var presses = gestures.Pointers.new()

// Where the mouse is in the picture, for as long as it's on the wall and steering.
var mouse: Point? = none

// Where it is in the window, on the wall or off it, until something else takes over the steering.
// This is in the screen's pixels, which stay put when the browser zooms.
var mouse_in_window: Point? = none

// Where the wall was in the window, at the last frame.
var wall_box: page.Rect? = none

// Whether the mouse has been across the wall since it was last on the counter.
var has_mouse_strayed = false

// The glass may still be gliding, so a click goes by what was there when the button went down.
var pressed_on: Slot? = none

// Whether the glass is on its way to a pair that was missed, and pays the mouse no heed.
var is_revealing = false

pub live glass = @ladder.glass
pub live held = @ladder.held
pub live is_at_gap = shop.gaps.has(@held)
pub live pair_in_hand: Shoe? = if @is_at_gap { none } else { shop.shelves.at(@held) }
pub live is_moving = @ladder.is_moving()
pub live mesh = Mesh(@glass)
pub live is_using_mouse = @mouse is not none

// While the counter says "Click to offer this pair", the mouse is on the pair that it shows.
tested claim if @mouse is some(spot) { @mesh.place_under(spot) == @held }

fn ignore_resting_mouse() {
  @mouse = none
  @mouse_in_window = none
}

pub fn roll_to(place: Slot) {
  ignore_resting_mouse()
  @ladder.roll_to(place)
}

pub fn offer(place: Slot) {
  if shop.offer(place) { @ladder.choose(place) }
}

// A hand is never quite still after a click, and would tow the glass straight back.
task reveal_missed_pair {
  restart on shop.missed_pair

  @is_revealing = shop.missed_pair is not none
  roll_to(shop.missed_pair else return)
  await sleep(1s)
  @is_revealing = false
}

pub fn advance(seconds: F64) {
  follow_wall()
  if not @is_moving { return }
  @ladder.glide(seconds)
  hold_pair_under_mouse()
}

// The mouse sends no event when the wall scrolls, is resized or is pushed along under it.
fn follow_wall() {
  box = page.rect("#wall") else return
  earlier = replace(edit @wall_box, box) else return
  if box == earlier { return }
  @mouse = spot_under_mouse(box)
  hold_pair_under_mouse()

  // A scroll may carry the whole wall past the mouse, with no event to say that it came or left.
  if @is_using_mouse { @has_mouse_strayed = true }
}

// Returns none if the mouse is off the wall, or a dialog lies between them.
fn spot_under_mouse(box: page.Rect) -> Point? {
  Point { x, y } = (try @mouse_in_window) / window.device_pixel_ratio
  if document.element_from_point(x, y)?.id != "wall" { return none }
  point.at((x - box.x) / box.width, (y - box.y) / box.height)
}

fn hold_pair_under_mouse() {
  spot = @mouse else return
  if @mesh.place_under(spot) is some(place) { @ladder.hold(place) } else { @mouse = none }
}

fn spot_of(event: PointerEvent) -> Point { point.at(event.x / event.width, event.y / event.height) }

// Not every pen can hover, so a pen is treated as a finger.
fn is_mouse(event: PointerEvent) -> Bool { not event.touch and not event.pen }

// The whole page reports these two, since the wall may come under a mouse that's anywhere on it.
pub fn track(event: PointerEvent) {
  if not is_mouse(event) or @is_revealing { return }
  @mouse_in_window = point.at(event.client_x, event.client_y) * window.device_pixel_ratio
}

pub fn lose_track(event: PointerEvent) {
  if is_mouse(event) { ignore_resting_mouse() }
}

pub fn press(event: PointerEvent) {
  // The last press may never have ended, as when it opened a menu.
  @presses.cancel(event)
  if event.button != 0 { return }
  @presses.press(event)

  // The wall may have moved since the last frame, and a click goes by what the counter shows.
  is_prompted = is_mouse(event) and @is_using_mouse
  @pressed_on = if is_prompted { @held } else { @mesh.place_under(spot_of(event)) }
  if not is_mouse(event) or @is_revealing { return ignore_resting_mouse() }
  track(event)
  @mouse = spot_of(event)
  hold_pair_under_mouse()
}

// The second half of a double click chooses nothing. The first may have closed a dialog that lay
// over the wall, or another pair may have glided under the mouse since. Only a mousedown, which
// follows the press, says which half it is.
pub fn count_click(event: PointerEvent) {
  if event.click_count > 1 { @pressed_on = none }
}

pub fn move(event: PointerEvent) {
  motion = @presses.move(event)
  if is_mouse(event) {
    if @is_revealing { return }
    @mouse = spot_of(event)
    @ladder.tow(spot_of(event))
    hold_pair_under_mouse()
  } else if motion is some(drag) {
    @ladder.zoom(drag.scale)
    if drag.pointer_count == 1 {
      @ladder.slide(point.at(drag.dx / event.width, drag.dy / event.height))
    }
  }
}

// Returns the pair that was chosen by a click, if this was one. A finger is too blunt for that, so
// a tap only rolls the ladder.
pub fn release(event: PointerEvent) -> Slot? {
  tapped = if @presses.lift(event) { @pressed_on } else { none }
  if is_mouse(event) { return tapped }
  roll_to(tapped else @held)
  none
}

pub fn cancel(event: PointerEvent) { @presses.cancel(event) }

pub fn leave(event: PointerEvent) {
  @mouse = none
  if is_mouse(event) { @has_mouse_strayed = true }
}

// The mouse tows the glass on its way to the counter, and this undoes that.
pub fn reach_counter(event: PointerEvent) {
  if not is_mouse(event) or not @has_mouse_strayed { return }
  @has_mouse_strayed = false
  @ladder.roll_back()
}

pub fn turn_wheel(event: PointerEvent) {
  event.prevent_default()
  @ladder.zoom(gestures.wheel(event, always_zooms: true).scale)
}

pub fn step(across: Int, down: Int) {
  ignore_resting_mouse()
  @ladder.step(across, down)
}

pub fn zoom(factor: F64) { @ladder.zoom(factor) }
