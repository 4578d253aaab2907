fn mesh_at(x: F64, y: F64, power: F64) -> Mesh { Mesh(Lens { focus: point.at(x, y), power }) }

fn width_of(mesh: Mesh, place: Slot) -> F64 { mesh.outline(place).size().x }

fn turns_clockwise(shape: Quad) -> Bool {
  shape.bottom_right.side_of(shape.top_left, shape.top_right) > 0.0
    and shape.bottom_left.side_of(shape.top_right, shape.bottom_right) > 0.0
    and shape.top_left.side_of(shape.bottom_right, shape.bottom_left) > 0.0
    and shape.top_right.side_of(shape.bottom_left, shape.top_left) > 0.0
}

test "pairs are largest at the focus, and get smaller further off" {
  mesh = mesh_at(30.5, 70.5, 8.0)
  expect 0.07 < width_of(mesh, 7030) < 0.09
  for place in 7030..7060 { expect width_of(mesh, place + 1) < width_of(mesh, place) }
  expect width_of(mesh, 99) > 0.005
}

// The bulge is most lopsided a few places in from a corner.
test "no place is folded over its neighbors, wherever the lens is" {
  power = each(lens.weakest, 8.0, lens.strongest)
  for x in [0.5, 1.5, 2.0, 3.5, 5.0, 9.0, 50.0, 96.5, 99.5] {
    for y in [0.5, 1.5, 2.0, 3.5, 5.0, 9.0, 50.0, 96.5, 99.5] {
      mesh = mesh_at(x, y, power)
      expect List.filled_by(slot_count, place => mesh.outline(place)).all(turns_clockwise)
    }
  }
}

test "no place is folded over its neighbors, through any lens" (x: u16, y: u16, power: u8) {
  set_time_limit(2m)
  strength = lens.weakest + (lens.strongest - lens.weakest) * F64(power) / 255.0
  mesh = mesh_at(0.5 + F64(x % 991) / 10.0, 0.5 + F64(y % 991) / 10.0, strength)
  expect List.filled_by(slot_count, place => mesh.outline(place)).all(turns_clockwise)
}

test "pointing at where a pair is drawn finds that pair" (focus: Slot, place: Slot) {
  mesh = Mesh(Lens { focus: slot.middle_of(focus), power: 8.0 })
  expect mesh.place_under(mesh.outline(place).middle()) == place
}

test "the picture's corners are the wall's, and beyond them there's nothing" {
  mesh = mesh_at(20.5, 80.5, 8.0)
  expect mesh.place_under(point.at(0.0, 0.0)) == 0
  expect mesh.place_under(point.at(1.0, 0.0)) == 99
  expect mesh.place_under(point.at(1.0, 1.0)) == 9999
  expect mesh.place_under(point.at(1.01, 0.5)) is none
}

test "the pair in focus is drawn at the lens's center, which leads back to it" (place: Slot) {
  glass = Lens { focus: slot.middle_of(place), power: 8.0 }
  expect Mesh(glass).place_under(glass.center()) == place
  expect (glass.focus_for(glass.center()) - glass.focus).length() < 0.001
}
