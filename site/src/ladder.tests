import ./fisheye { Mesh }

test "a pointer near the middle leaves the glass where it is" {
  var steps = Ladder(5050, 10.0)
  steps.tow(steps.glass.center() + point.at(0.1, -0.1))
  expect not steps.is_moving()
}

test "a pointer far from the middle tows the glass behind it" {
  var steps = Ladder(5050, 10.0)
  steps.tow(point.at(0.9, steps.glass.center().y))
  steps.arrive()
  expect steps.glass.center().x.is_near(0.73, 0.001) and steps.glass.focus.y.is_near(50.5, 0.001)
}

test "towing the glass into a corner enlarges the pair that's there" {
  var steps = Ladder(5050, 10.0)
  steps.tow(point.at(1.0, 1.0))
  steps.arrive()
  expect Mesh(steps.glass).outline(9999).size().x > 0.035
}

test "steps stop at the edge of the wall, and don't wrap to the next shelf" {
  var steps = Ladder(198, 10.0)
  steps.step(10, 0)
  expect steps.held == 199
  steps.step(0, -10)
  expect steps.held == 99
}

test "a slide stops at the edge of the wall" {
  var steps = Ladder(5050, 10.0)
  steps.slide(point.at(-3.0, 3.0))
  expect steps.held == 9900
}

test "the glass glides across the wall within a second, at any frame rate" {
  frames = each(20, 144)
  var steps = Ladder(0, 10.0)
  steps.roll_to(9999)
  steps.zoom(100.0)
  steps.glide(1.0 / F64(frames))
  expect steps.is_moving()
  for _ in 1..frames { steps.glide(1.0 / F64(frames)) }
  expect steps.glass == Lens { focus: point.at(99.5, 99.5), power: lens.strongest }
}
