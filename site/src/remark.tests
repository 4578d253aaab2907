const middling = Shoe { height: 4, openness: 4, heel: 4, color: 4, sole: 4, toe: 4 }

fn said_of(wanted: Shoe) -> Text { remark_on(middling, wanted)?.words() else "the one" }

test "each trait has its own words, in both directions" {
  expect said_of(Shoe { ..middling, height: 2 }) == "shorter on the leg"
  expect said_of(Shoe { ..middling, height: 6 }) == "taller on the leg"
  expect said_of(Shoe { ..middling, openness: 2 }) == "more closed in"
  expect said_of(Shoe { ..middling, openness: 6 }) == "more open"
  expect said_of(Shoe { ..middling, heel: 2 }) == "a lower heel"
  expect said_of(Shoe { ..middling, heel: 6 }) == "a higher heel"
  expect said_of(Shoe { ..middling, color: 2 }) == "a paler color"
  expect said_of(Shoe { ..middling, color: 6 }) == "a darker color"
  expect said_of(Shoe { ..middling, sole: 2 }) == "a thinner sole"
  expect said_of(Shoe { ..middling, sole: 6 }) == "a thicker sole"
  expect said_of(Shoe { ..middling, toe: 2 }) == "a rounder toe"
  expect said_of(Shoe { ..middling, toe: 6 }) == "a pointier toe"
}

test "a bigger difference is put more strongly" {
  expect said_of(middling) == "the one"
  expect said_of(Shoe { ..middling, heel: 5 }) == "a slightly higher heel"
  expect said_of(Shoe { ..middling, heel: 7 }) == "a higher heel"
  expect said_of(Shoe { ..middling, heel: 8 }) == "a much higher heel"
  expect said_of(Shoe { ..middling, heel: 0 }) == "a much lower heel"
}

test "the biggest difference is named, whichever way it goes" {
  expect said_of(Shoe { ..middling, height: 6, color: 6, toe: 1 }) == "a rounder toe"
}

test "of two equal differences, the earlier trait is named" {
  expect said_of(Shoe { ..middling, heel: 6, toe: 2 }) == "a higher heel"
}

test "a remark allows just the levels that its words mean" {
  lower = Remark { about: :heel, from: 6, direction: :less, degree: :plainly }
  expect [2, 3, 4, 5, 6, 8].filter(level => lower.allows(level)) == [3, 4]
}
