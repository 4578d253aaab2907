// Turns the events of the mouse, fingers and pens into the clerk's moves.
import extra/gestures
import ./clerk
import ./mouse
import ./point { Point }
import ./slot { Slot }

var presses = gestures.Pointers.new()

// The pair that a click will offer, or that a tap will roll the ladder to. The glass may still be
// gliding, so that's settled as the button or the finger goes down.
var target: Slot? = none

// The wall may have moved since the last frame, and a click goes by what the counter shows.
fn target_of(event: PointerEvent) -> Slot? {
  if is_mouse(event) and mouse.is_steering { return clerk.held }
  clerk.mesh.place_under(spot_of(event))
}

fn spot_of(event: PointerEvent) -> Point { point.at(event.x / event.width, event.y / event.height) }

// Not every pen can hover, so a pen is treated as a finger.
fn is_mouse(event: PointerEvent) -> Bool { not event.touch and not event.pen }

pub fn press(event: PointerEvent) {
  // The last press may never have ended, as when it opened a menu.
  @presses.cancel(event)
  if event.button != 0 { return }
  @presses.press(event)
  @target = target_of(event)
  if not is_mouse(event) { return mouse.go_idle() }
  mouse.steer(event, spot_of(event))
  clerk.hold_pair_under_mouse()
}

// The second half of a double click chooses nothing. The first may have closed a dialog that lay
// over the wall, or another pair may have glided under the mouse since. Only a mousedown, which
// follows the press, says which half it is.
pub fn count_click(event: PointerEvent) {
  if event.click_count > 1 { @target = none }
}

pub fn move(event: PointerEvent) {
  motion = @presses.move(event)
  if is_mouse(event) {
    mouse.steer(event, spot_of(event))
    clerk.follow_mouse()
  } else if motion is some(drag) {
    clerk.zoom(drag.scale)
    if drag.pointer_count == 1 {
      clerk.slide(point.at(drag.dx / event.width, drag.dy / event.height))
    }
  }
}

// A click offers its pair. A finger is too blunt for that, so a tap only rolls the ladder.
pub fn release(event: PointerEvent) {
  tapped = if @presses.lift(event) { @target } else { none }
  if not is_mouse(event) { return clerk.roll_to(tapped else clerk.held) }
  if tapped is some(place) { clerk.offer(place) }
}

pub fn cancel(event: PointerEvent) { @presses.cancel(event) }

pub fn turn_wheel(event: PointerEvent) {
  event.prevent_default()
  clerk.zoom(gestures.wheel(event, always_zooms: true).scale)
}

pub fn leave_wall(event: PointerEvent) {
  if is_mouse(event) { mouse.leave_wall() } else { mouse.stop_steering() }
}

// The mouse tows the glass on its way to the counter, and this undoes that.
pub fn reach_counter(event: PointerEvent) {
  if is_mouse(event) and mouse.reach_counter() { clerk.roll_back() }
}

// The whole page reports these two, since the wall may come under a mouse that's anywhere on it.
pub fn move_in_window(event: PointerEvent) {
  if is_mouse(event) { mouse.track(event) }
}

pub fn leave_window(event: PointerEvent) {
  if is_mouse(event) { mouse.go_idle() }
}
