import ./fisheye { Mesh }

test "a pointer near the middle leaves the glass where it is" {
  var ladder = Ladder(5050, 10.0)
  ladder.tow(ladder.glass.center() + point.at(0.1, -0.1))
  expect not ladder.is_moving()
}

test "a pointer far from the middle tows the glass behind it" {
  var ladder = Ladder(5050, 10.0)
  ladder.tow(point.at(0.9, ladder.glass.center().y))
  ladder.arrive()
  expect ladder.glass.center().x.is_near(0.73, 0.001) and ladder.glass.focus.y.is_near(50.5, 0.001)
}

test "towing the glass into a corner enlarges the pair that's there" {
  var ladder = Ladder(5050, 10.0)
  ladder.tow(point.at(1.0, 1.0))
  ladder.arrive()
  expect Mesh(ladder.glass).outline(9999).size().x > 0.035
}

test "steps stop at the edge of the wall, and don't wrap to the next shelf" {
  var ladder = Ladder(198, 10.0)
  ladder.step(10, 0)
  expect ladder.held == 199
  ladder.step(0, -10)
  expect ladder.held == 99
}

test "a slide stops at the edge of the wall" {
  var ladder = Ladder(5050, 10.0)
  ladder.slide(point.at(-3.0, 3.0))
  expect ladder.held == 9900
}

test "the glass glides across the wall within a second, at any frame rate" {
  frames = each(20, 144)
  var ladder = Ladder(0, 10.0)
  ladder.roll_to(9999)
  ladder.zoom(100.0)
  ladder.glide(1.0 / F64(frames))
  expect ladder.is_moving()
  for _ in 1..frames { ladder.glide(1.0 / F64(frames)) }
  expect ladder.glass == Lens { focus: point.at(99.5, 99.5), power: lens.strongest }
}
