// The squares of places in which the wall is copied from its flat picture.
import ./fisheye { Mesh }
import ./point { Point }
import ./slot { Slot, side }

// `corner` is its top left place, and `size` is the number of places along a side.
pub data Patch { corner: Slot, size: Int }

const largest = 4

// Patches that cover the wall, in the order in which they're drawn.
pub fn cover(mesh: Mesh, focus: Point) -> List<Patch> {
  var found = List<Patch>()
  for shelf in 0..side by largest {
    for column in 0..side by largest {
      divide(mesh, focus, Patch { corner: slot.nearest(column, shelf), size: largest }, edit found)
    }
  }

  found
}

// A patch can be slanted but not bent, so it's quartered where the wall curves more sharply.
fn divide(mesh: Mesh, focus: Point, patch: Patch, edit found: List<Patch>) {
  distance = (slot.middle_of(patch.corner) - focus).length()
  if patch.size > 1 and distance < 7.0 * F64(patch.size) {
    half = patch.size / 2
    for offset in [0, half, half * side, half * side + half] {
      divide(mesh, focus, Patch { corner: patch.corner + offset, size: half }, edit found)
    }
  } else {
    found.push(patch)
  }
}
