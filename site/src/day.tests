import ./helpers { first_places, kept_day, kept_turn, numbered_wall, wishes }

// The customers want places 100 to 105, in order.
fn new_day() -> Day {
  shelves = numbered_wall()
  Day("today", List.filled_by(6, i => Search(shelves, 100 + i)))
}

fn Day.refuse(edit self, count: Int) {
  for place in 0..count { _ = @offer(place) }
}

test "a day goes through its six customers, and then closes with the sum of their pay" {
  var today = new_day()
  for i, refusals in [0, 3, 13, 11, 1, 2] {
    expect today.current().customer == Customer.all[i] and today.summary().is_empty()
    today.serve_next()
    expect today.serving == i and not today.is_closed

    today.refuse(refusals)
    for _ in 0..2 { _ = today.offer(100 + i) }
    today.serve_next()
  }

  lines = today.summary()
  expect lines.map(line => line.wanted) == [100, 101, 102, 103, 104, 105]
  expect lines.map(line => line.spent) == [1, 4, 13, 12, 2, 3]
  expect lines.map(line => line.pay) == [80, 60, 0, 10, 55, 45] and today.takings() == 250
  expect lines[2].outcome == :left
}

test "after closing early, unfinished customers pay nothing and nothing more can be spent" {
  var today = new_day()
  _ = today.offer(100)
  today.serve_next()
  today.refuse(1)
  today.close()
  today.light_lamp()
  expect today.offer(101) is none and today.takings() == 80
  expect today.summary().map(line => line.spent) == [1, 1, 0, 0, 0, 0]
  expect today.summary()[1..].all(line => line.outcome == :unfinished)
}

test "a sold pair's place is empty from the next customer until closing, and can't be offered" {
  var today = new_day()
  _ = today.offer(100)
  expect today.gaps().is_empty()
  today.serve_next()
  expect today.gaps() == [100] and today.buyer_of(100) == Customer.okafor

  today.light_lamp()
  before = copy today
  expect today.offer(100) is none and today == before

  // Captain Pike leaves, and takes nothing.
  today.refuse(13)
  today.serve_next()
  expect today.serving == 2 and today.gaps() == [100] and today.buyer_of(101) is none
  expect today.offer(101) is some(:refused(_))

  today.close()
  expect today.gaps().is_empty() and today.buyer_of(100) is none
}

fn resumed_day(begun: [Text]) -> Day {
  Day.from_text(numbered_wall(), kept_day(begun)) else panic("it's a real day")
}

test "in an older day, a pair that was sold is in stock just while another customer wants it" {
  var today =
    resumed_day([kept_turn(50, is_sold: true), kept_turn(60, is_sold: true), kept_turn(50)])
  expect today.gaps() == [60] and today.offer(50) == some(Answer.bought)
  today.serve_next()
  expect Set.of(today.gaps()) == Set.of<Slot>([50, 60]) and today.buyer_of(50) == Customer.lulu
}

test "a refusal stands if its place turns out to be empty, but isn't said again" {
  left = kept_turn(50, refused: first_places(15))
  behind = resumed_day([left, kept_turn(wishes[1], refused: [50])])
  var today = behind.merged_with(resumed_day([kept_turn(50, is_sold: true)]))
  expect behind.gaps().is_empty() and today.gaps() == [50]
  expect today.offer(50) is none and today.current().points_left() == 13
  expect Day.from_text(numbered_wall(), today.to_text()) == today
}

type Nearby = Int where 98 <= it <= 105
type Step = offer(Nearby) | refuse(Position) | lamp | serve_next

fn Day.after(self, steps: [Step]) -> Day {
  var later = self
  for step in steps {
    match step {
      :offer(place) => _ = later.offer(place)
      :refuse(thirds) => later.refuse(3 * thirds)
      :lamp => later.light_lamp()
      :serve_next => later.serve_next()
    }
  }

  later
}

test "the gaps agree with a plain model of what has gone out of the door" (steps: List<Step>) {
  var today = new_day(), gone = List<Slot>(), in_bag: Slot? = none

  // The steps that are added finish the day.
  for step in steps + List<Step>.filled_by(12, i => {
    if i % 2 == 0 { :offer(100 + i / 2) } else { :serve_next }
  }) {
    before = copy today
    today = today.after([step])
    if step is :offer(place) {
      if gone.has(place) { expect today == before }
      if today.takings() > before.takings() { in_bag = place }
    }

    if step is :serve_next and in_bag.take() is some(place) { gone.push(place) }
    if today.is_closed { gone.clear() }
    expect today.gaps() == gone
  }
}

test "any two copies of a day merge into one that both accept and that comes back from its text" (
  own: List<Step>,
  heard: List<Step>,
  closes: Bool,
) {
  var first = new_day().after(own)
  if closes { first.close() }
  second = new_day().after(heard)
  merged = first.merged_with(second)
  expect second.merged_with(merged) == merged
    and merged.is_closed == (first.is_closed or second.is_closed)
  expect Day.from_text(merged.current().search.wall, merged.to_text()) == merged
}

test "text that no day could have left is refused, though the nearest real day isn't" {
  shelves = numbered_wall()
  sold = kept_turn(50, is_sold: true)
  real_and_not = [
    (kept_turn(50, refused: first_places(15)), kept_turn(50, refused: first_places(16))),
    (
      kept_turn(50, refused: first_places(14), is_sold: true),
      kept_turn(50, refused: first_places(15), is_sold: true),
    ),
    (kept_turn(50, refused: [1], lightings: 1), kept_turn(50, refused: [1], lightings: 2)),
    (kept_turn(50, refused: [1]), kept_turn(50, refused: [1], lightings: -1)),
    (kept_turn(50, lightings: 1, is_lamp_lit: true), kept_turn(50, is_lamp_lit: true)),
    (
      kept_turn(50, refused: first_places(13), lightings: 1, is_lamp_lit: true),
      kept_turn(50, refused: first_places(14), lightings: 1, is_lamp_lit: true),
    ),
    (
      kept_turn(50, is_sold: true, lightings: 1),
      kept_turn(50, is_sold: true, lightings: 1, is_lamp_lit: true),
    ),
    (kept_turn(50, refused: [1, 2]), kept_turn(50, refused: [1, 1])),
    (kept_turn(50, refused: [49]), kept_turn(50, refused: [50])),
  ]

  for (real, damaged) in real_and_not {
    expect Day.from_text(shelves, kept_day([real])) is not none
    expect Day.from_text(shelves, kept_day([damaged])) is none
  }

  second = kept_day([sold, kept_turn(60, refused: [1])])
  expect Day.from_text(shelves, second) is not none
  out_of_order = [
    second.replace(`"serving":1`, `"serving":0`),
    second.replace(`"serving":1`, `"serving":2`),
    second.replace(`"serving":1`, `"serving":6`),
    second.replace("{sold},", ""),
    second.replace(sold, "{sold},{sold}"),
  ]

  for text in out_of_order { expect Day.from_text(shelves, text) is none }
}
