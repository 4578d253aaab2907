// The squares of places in which the wall is copied from its flat picture.
import ./fisheye { Mesh }
import ./point { Point }
import ./slot { Slot, side }

// `corner` is its top left place, and `size` is the number of places along a side.
pub data Patch { corner: Slot, size: Int }

const largest = 4

// How far a pair may be drawn from the middle of its place, as a share of that place.
const most_stray = 0.2

// Patches that cover the wall, in the order in which they're drawn.
pub fn cover(mesh: Mesh, focus: Point) -> List<Patch> {
  var found = List<Patch>()
  for shelf in 0..side by largest {
    for column in 0..side by largest {
      divide(mesh, focus, Patch { corner: slot.nearest(column, shelf), size: largest }, edit found)
    }
  }

  found
}

// A patch can be slanted but not bent, so it's quartered where it would stray. It's also quartered
// near the focus, where the places are large enough for the least stray to show.
fn divide(mesh: Mesh, focus: Point, patch: Patch, edit found: List<Patch>) {
  distance = (slot.middle_of(patch.corner) - focus).length()
  if patch.size > 1 and (distance < 7.0 * F64(patch.size) or patch.strays(mesh)) {
    half = patch.size / 2
    for offset in [0, half, half * side, half * side + half] {
      divide(mesh, focus, Patch { corner: patch.corner + offset, size: half }, edit found)
    }
  } else {
    found.push(patch)
  }
}

// Each pair is judged by its own place, which may be far thinner than the others in the patch.
fn Patch.strays(self, mesh: Mesh) -> Bool {
  flat = mesh.outline(@corner, size: @size).slant(point.at(F64(@size), F64(@size)))
  for down in 0..@size {
    for across in 0..@size {
      drawn = flat.origin + flat.across * (F64(across) + 0.5) + flat.down * (F64(down) + 0.5)
      own = mesh.outline(@corner + down * side + across).slant(point.at(1.0, 1.0))
      share = own.source_of(drawn)
      if max((share.x - 0.5).abs(), (share.y - 0.5).abs()) > most_stray { return true }
    }
  }

  false
}
