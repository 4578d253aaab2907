import ./shoe { Trait, steps_apart }
import ./slot { side }

// The mean difference in one trait between each pair and the one so far across and down, in tenths
// of a step.
fn mean_difference(wall: Wall, which: Trait, across: Int, down: Int) -> Int {
  var total = 0
  for shelf in 0..side - down {
    for column in 0..side - across {
      total += steps_apart(
        wall.pairs[shelf * side + column],
        wall.pairs[(shelf + down) * side + column + across],
        which,
      )
    }
  }

  total * 10 / ((side - across) * (side - down))
}

test "the wall holds ten thousand different pairs" {
  wall = Wall(1)
  expect wall.pairs.size == 10_000 and Set.of(wall.pairs).size == 10_000
}

test "next-door pairs are under a step apart in every trait, and distant ones aren't" {
  wall = Wall(each(1, shop_seed))
  for which in Trait.all {
    expect mean_difference(wall, which, 1, 0) < 10 and mean_difference(wall, which, 0, 1) < 10
    expect mean_difference(wall, which, 40, 40) > 20
  }
}
