// Where the mouse is, and whether it's steering the glass. pointers.stet has what a click offers.
import browser
import page
import ./fisheye { Mesh }
import ./point { Point }
import ./slot { Slot }

// `on_screen` is in the screen's pixels, which stay put when the browser zooms. `spot` is a share
// of the way across and down the wall.
type State =
  // It's on the wall, and the pair in hand is the one under it.
  | steering(on_screen: Point, spot: Point)
  // It's elsewhere in the window, and starts to steer if the wall comes under it.
  | off_wall(on_screen: Point)
  // It has left the window, or something else has taken over. It takes no part until it moves.
  | idle
  // It takes no part even if it moves.
  | ignored

var state = State.idle

// Whether it has been across the wall since it was last on the counter.
var has_strayed = false

// Where the wall was in the window, at the last frame.
var wall_box: page.Rect? = none

pub live steering_spot: Point? = if @state is :steering(_, spot) { spot } else { none }
pub live is_steering = @steering_spot is not none

fn screen_point(event: PointerEvent) -> Point {
  point.at(event.client_x, event.client_y) * window.device_pixel_ratio
}

// The mouse has moved, or been pressed, on this spot of the wall.
pub fn steer(event: PointerEvent, spot: Point) {
  if @state is not :ignored { @state = :steering(screen_point(event), spot) }
}

// The mouse has moved, anywhere in the window.
pub fn track(event: PointerEvent) {
  match @state {
    :steering(_, spot) => @state = :steering(screen_point(event), spot)
    :off_wall(_) | :idle => @state = :off_wall(screen_point(event))
    :ignored => {}
  }
}

pub fn stop_steering() {
  if @state is :steering(on_screen, _) { @state = :off_wall(on_screen) }
}

pub fn go_idle() {
  if @state is not :ignored { @state = :idle }
}

pub fn set_ignored(is_ignored: Bool) {
  if is_ignored { @state = :ignored } else if @state is :ignored { @state = :idle }
}

pub fn leave_wall() {
  stop_steering()
  @has_strayed = true
}

// Returns whether it has come by way of the wall.
pub fn reach_counter() -> Bool { replace(edit @has_strayed, false) }

// The place that the mouse is steering over. A drag can take it past the wall's edge with no event
// to say that it has left, so if there's no place, it stops steering.
pub fn find_place(mesh: Mesh) -> Slot? {
  place = mesh.place_under(try @steering_spot)
  if place is none { stop_steering() }
  place
}

// The mouse sends no event when the wall scrolls, is resized or is pushed along under it. If that
// has happened since the last frame, this returns the place that's now under it.
pub fn follow_wall(mesh: Mesh) -> Slot? {
  box = try page.rect("#wall")
  earlier = try replace(edit @wall_box, box)
  if box == earlier { return none }
  (:steering(on_screen, _) | :off_wall(on_screen)) = @state else return none
  @state = state_at(on_screen, box)
  place = try find_place(mesh)

  // A scroll may carry the whole wall past the mouse, with no event to say that it came or left.
  @has_strayed = true
  place
}

// The mouse is also off the wall if a dialog lies between them.
fn state_at(on_screen: Point, box: page.Rect) -> State {
  Point { x, y } = on_screen / window.device_pixel_ratio
  if document.element_from_point(x, y)?.id != "wall" { return :off_wall(on_screen) }
  :steering(on_screen, point.at((x - box.x) / box.width, (y - box.y) / box.height))
}
