// The clerk's ladder, which carries the lens along the wall.
import ./lens { Lens }
import ./point { Point }
import ./slot { Slot }

// How far the pointer can get from the middle of the glass, as a share of the picture. Within that,
// an enlarged pair holds still to be clicked. Beyond it, the pointer tows the glass along.
const slack = 0.17

// The time in which the lens covers about two thirds of the way to where it's been sent.
const lag_seconds = 0.075

// `glass` is the lens as it's drawn, and it glides toward `goal`. `held` is the pair that the clerk
// has a hand on, and `chosen` is the last that she meant to, and didn't just pass with the mouse.
pub type Ladder { pub readonly glass: Lens, goal: Lens, pub readonly held: Slot, chosen: Slot }

pub fn Ladder.new(place: Slot, power: F64) -> Ladder {
  glass = Lens { focus: slot.middle_of(place), power }
  Ladder { glass, goal: glass, held: place, chosen: place }
}

pub fn Ladder.hold(edit self, place: Slot) {
  claim @chosen == old @chosen

  @held = place
}

pub fn Ladder.choose(edit self, place: Slot) { @chosen = place }

pub fn Ladder.roll_to(edit self, place: Slot) {
  @held = place
  @chosen = place
  @goal.focus = slot.middle_of(place)
}

pub fn Ladder.roll_back(edit self) {
  claim @held == old @chosen and @chosen == old @chosen
  claim identical(@goal, Lens { focus: slot.middle_of(@chosen), power: old @goal.power })

  @roll_to(@chosen)
}

// Stops at the edge of the wall.
pub fn Ladder.step(edit self, across: Int, down: Int) {
  @roll_to(slot.nearest(slot.column_of(@held) + across, slot.shelf_of(@held) + down))
}

// Moves the glass just far enough that this point of the picture is within the slack.
pub fn Ladder.tow(edit self, pointer: Point) {
  claim @chosen == old @chosen

  tether = @goal.center() - pointer
  if tether.length() <= slack { return }
  @goal.focus = @goal.focus_for(pointer + tether * (slack / tether.length()))
}

// Moves the glass by a share of the picture, and takes hold of the pair in its middle.
pub fn Ladder.slide(edit self, shift: Point) {
  @goal.focus = @goal.focus_for(@goal.center() + shift)
  @held =
    slot.nearest(@goal.focus.x.floor().to_int_clamped(), @goal.focus.y.floor().to_int_clamped())
  @chosen = @held
}

pub fn Ladder.zoom(edit self, factor: F64) {
  @goal.power = (@goal.power * factor).clamp(lens.weakest, lens.strongest)
}

pub fn Ladder.is_moving(self) -> Bool { @glass != @goal }

pub fn Ladder.arrive(edit self) { @glass = @goal }

pub fn Ladder.glide(edit self, seconds: F64) {
  share = 1.0 - (-seconds / lag_seconds).exp()
  @glass.focus = @glass.focus.toward(@goal.focus, share)
  @glass.power += (@goal.power - @glass.power) * share
  is_close =
    (@goal.focus - @glass.focus).length() < 0.005 and (@goal.power - @glass.power).abs() < 0.01
  if is_close { @arrive() }
}
