test "a pair is named by its color and its shape" {
  boot = Shoe { height: 9, openness: 0, heel: 2, color: 6, sole: 2, toe: 4 }
  expect describe(boot) == "Plum riding boots"
  expect describe(Shoe { ..boot, heel: 8, color: 9 }) == "Black heeled boots"
  expect describe(Shoe { ..boot, openness: 8 }) == "Plum gladiators"
  expect describe(Shoe { ..boot, openness: 8, heel: 9 }) == "Plum hybrids"
  expect describe(Shoe { ..boot, height: 0, openness: 8, color: 0 }) == "Ivory sandals"
  expect describe(Shoe { ..boot, height: 1, sole: 7 }) == "Plum sneakers"
}

test "every kind has a region, and its sign hangs among its own" {
  shelves = Wall(wall.shop_seed)
  for sign in signs(shelves) {
    var members = 0
    for down in -2..=2 {
      for across in -2..=2 {
        if of(shelves.at(sign.place + down * side + across)) == sign.which { members += 1 }
      }
    }

    expect members >= 18
  }
}
