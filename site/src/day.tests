import ./helpers { numbered_wall }

// The customers want places 100 to 105, in order.
fn new_day() -> Day {
  shelves = numbered_wall()
  Day("today", List.filled_by(6, i => Search(shelves, 100 + i)))
}

fn Day.refuse(edit self, count: Int) {
  for place in 0..count { _ = @offer(place) }
}

test "a day goes through its six customers, and then closes with the sum of their pay" {
  var today = new_day()
  for i, refusals in [0, 3, 13, 11, 1, 2] {
    expect today.current().visitor == Customer.all[i] and today.summary().is_empty()
    today.serve_next()
    expect today.serving == i and not today.is_closed

    today.refuse(refusals)
    for _ in 0..2 { _ = today.offer(100 + i) }
    today.serve_next()
  }

  lines = today.summary()
  expect lines.map(line => line.wanted) == [100, 101, 102, 103, 104, 105]
  expect lines.map(line => line.spent) == [1, 4, 13, 12, 2, 3]
  expect lines.map(line => line.pay) == [80, 60, 0, 10, 55, 45] and today.takings() == 250
  expect lines[2].outcome == :left
}

test "after closing early, unfinished customers pay nothing and nothing more can be spent" {
  var today = new_day()
  _ = today.offer(100)
  today.serve_next()
  today.refuse(1)
  today.close()
  today.light_lamp()
  expect today.offer(101) is none and today.takings() == 80
  expect today.summary().map(line => line.spent) == [1, 1, 0, 0, 0, 0]
  expect today.summary()[1..].all(line => line.outcome == :unfinished)
}
