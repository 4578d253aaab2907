test "each change starts again at the glass, and has crossed the wall within a second" {
  var lighting = Lighting(List.filled(slot_count, Look {}))
  for is_lit in [false, true] {
    wanted = List.filled(slot_count, Look { is_lit })
    changed = lighting.spread(wanted, slot.middle_of(0), 0.01)
    expect changed == [0, 1, 100, 101]
    expect lighting.spread(wanted, slot.middle_of(0), 0.99).size == 9996
    expect lighting.looks == wanted
  }
}

test "a pair goes from its place and comes back at once, however far that is from the glass" {
  var lighting = Lighting(List.filled(slot_count, Look {}))
  for is_empty in [true, false] {
    wanted = List.filled_by(slot_count, place => Look { is_empty: is_empty and place == 9999 })
    expect lighting.spread(wanted, slot.middle_of(0), 0.0) == [9999] and lighting.looks == wanted
  }
}
