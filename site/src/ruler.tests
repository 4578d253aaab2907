test "each place gets room in proportion to its weight" {
  marks = Ruler(List.filled_by(side, i => if i == 1 { 101 } else { 1 })).marks
  expect marks[..4] == [0, 5000, 509_951, 514_951]
}
