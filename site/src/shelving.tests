test "the sliding sums match sums that are added up one by one" {
  radius = each(1, 7)
  values = List.filled_by(slot_count, i => i * i % 23)
  sums = sum_squares(values, radius)
  for (column, shelf) in [(0, 0), (99, 0), (3, 98), (41, 67)] {
    var expected = 0
    for y in shelf - radius..=shelf + radius {
      for x in column - radius..=column + radius {
        expected += values[y.clamp(0, 99) * 100 + x.clamp(0, 99)]
      }
    }

    expect sums[shelf * 100 + column] == expected
  }
}
