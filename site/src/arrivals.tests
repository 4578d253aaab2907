import ./helpers { numbered_wall }

// Left to chance, about seven of these days would have two customers who want the same pair.
test "no two customers of a new day want the same pair" {
  shelves = numbered_wall()
  for _ in 0..5000 {
    var today = draw_day("today", shelves)
    today.close()
    expect Set.of(today.summary().map(line => line.wanted)).size == 6
  }
}
