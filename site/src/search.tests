import ./helpers { numbered_wall }

fn words_of(answer: Answer) -> Text {
  match answer {
    :refused(said) => said.words()
    :seen_before(said) => "again: {said.words()}"
    :bought => "bought"
    :already_served => "already served"
  }
}

test "each remark narrows the search, and the wanted pair ends it" {
  var search = Search(numbered_wall(), 4821)
  expect search.candidates([]).count(fits => fits) == 10_000

  expect words_of(search.offer(4871)) == "a much lower heel"
  expect search.candidates([]).count(fits => fits) == 4000

  expect words_of(search.offer(4823)) == "a paler color"
  expect search.candidates([]).count(fits => fits) == 800
  expect search.allows(:color, 0) and search.allows(:color, 1) and not search.allows(:color, 2)
  expect search.allows(:height, 9)

  expect words_of(search.offer(4821)) == "bought"
  expect search.candidates([]).count(fits => fits) == 1
  expect search.sold == 4821 and search.offer_count() == 3
}

test "a pair that's shown twice counts once, and nothing counts after the sale" {
  var search = Search(numbered_wall(), 4821)
  _ = search.offer(3821)
  expect words_of(search.offer(3821)) == "again: slightly taller on the leg"
  expect search.offer_count() == 1

  _ = search.offer(4821)
  expect words_of(search.offer(0)) == "already served"
  expect search.offer_count() == 2
}

test "the nearest candidate is measured across the wall, and not along the shelf" {
  var search = Search(numbered_wall(), 4821)
  expect search.nearest_candidate(3855, []) == 3855
  _ = search.offer(3821)
  expect search.nearest_candidate(3855, []) == 4055
}

test "an empty place isn't counted, and is never the nearest" {
  var search = Search(numbered_wall(), 4821)
  _ = search.offer(3821)
  gaps: List<Slot> = [4055, 4054, 7]
  expect search.candidates(gaps).count(fits => fits) == 998
  expect search.nearest_candidate(3855, gaps) == 4056
}

test "a clerk who always takes the nearest pair that fits finds any pair within 25 offers" {
  shelves = Frozen.of(Wall(wall.shop_seed))
  for wanted in 0..10_000 by 101 {
    var search = Search(shelves, wanted), place = 5050
    while search.offer(place) != :bought {
      expect search.offer_count() < 25
      place = search.nearest_candidate(place, [])
    }
  }
}

test "a search comes back from its notes, before the sale and after it" {
  var search = Search(numbered_wall(), 4821)
  expect search.latest_offer() is none
  for place in [4871, 3821, 4823, 4821] {
    answer = search.offer(place)
    resumed = Search.resume(numbered_wall(), search.notes()) else panic("the notes are real")
    expect resumed == search and resumed.latest_offer() == some((place, answer))
  }
}

test "no search has refused the wanted pair, or one pair twice" {
  for last in [4821, 4871] {
    notes = Notes { wanted: 4821, refused: [4871, 3821, last], is_sold: each(false, true) }
    expect Search.resume(numbered_wall(), notes) is none
  }
}

test "a memory rules out the other half of its trait, and changes no remark" {
  // Height is on step 5 and the cut on step 6, so these are either side of the middle.
  var search = Search(numbered_wall(), 4521).remembering([:height, :openness])
  expect search.memories().map(it => it.words()) == ["on the low side", "on the open side"]
  expect search.candidates([]).count(fits => fits) == 2500
  expect shoe.levels.filter(level => search.allows(:height, level)) == [0, 1, 2, 3, 4]
  expect shoe.levels.filter(level => search.allows(:openness, level)) == [5, 6, 7, 8, 9]
  expect search.nearest_candidate(5521, []) == 4921

  expect words_of(search.offer(4321)) == "more open"
  expect words_of(search.offer(6521)) == "shorter on the leg"
  expect search.candidates([]).count(fits => fits) == 400
}
