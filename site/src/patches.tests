import ./helpers { within }
import ./lens { Lens }
import ./quad { Quad }
import ./slot { slot_count }

// The middle half of a place, both across and down.
fn heart_of(mesh: Mesh, place: Slot) -> Quad {
  Quad {
    top_left: within(mesh, place, point.at(0.25, 0.25)),
    top_right: within(mesh, place, point.at(0.75, 0.25)),
    bottom_right: within(mesh, place, point.at(0.75, 0.75)),
    bottom_left: within(mesh, place, point.at(0.25, 0.75)),
  }
}

// The places that aren't copied just once, with their middles close to where the mesh has them.
fn misplaced(glass: Lens) -> List<Slot> {
  mesh = Mesh(glass)
  var copies = List.filled(slot_count, 0), strayed = List<Slot>()
  for patch in cover(mesh, glass.focus) {
    slant = mesh.outline(patch.corner, size: patch.size).slant(point.at(1.0, 1.0) * F64(patch.size))
    for down in 0..patch.size {
      for across in 0..patch.size {
        place = patch.corner + down * side + across
        drawn = slant.origin + slant.across * (F64(across) + 0.5) + slant.down * (F64(down) + 0.5)
        copies[place] += 1
        if not heart_of(mesh, place).holds(drawn) { strayed.push(place) }
      }
    }
  }

  strayed + List<Slot>.filled_by(slot_count, place => place).filter(place => copies[place] != 1)
}

test "through any glass, each pair is copied once, into its own place" (x: u16, y: u16, power: u8) {
  set_time_limit(2m)
  glass = Lens {
    focus: point.at(0.5 + F64(x % 991) / 10.0, 0.5 + F64(y % 991) / 10.0),
    power: lens.weakest + (lens.strongest - lens.weakest) * F64(power) / 255.0,
  }

  expect misplaced(glass).is_empty()
}

test "each pair is copied once, into its own place, with the strongest glass near an edge" {
  set_time_limit(2m)
  for x in [0.5, 2.0, 3.5, 6.0, 50.5, 94.0, 96.5, 98.0, 99.5] {
    for y in [0.5, 2.0, 3.5, 6.0, 50.5, 94.0, 96.5, 98.0, 99.5] {
      expect misplaced(Lens { focus: point.at(x, y), power: lens.strongest }).is_empty()
    }
  }
}
