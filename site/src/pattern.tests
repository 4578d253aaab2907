// These check the pieces of a few shoes. shoe_art.tests checks every shoe, at the size that it's
// drawn.
import ./helpers { area_of }

const plain = Shoe { height: 3, openness: 0, heel: 3, color: 0, sole: 3, toe: 3 }

fn points_of(pair: Shoe, materials: [Material]) -> List<Point> {
  pieces(pair, 10).filter(part => materials.has(part.material)).flat_map(part => part.outline)
}

fn area_in(pair: Shoe, material: Material) -> F64 {
  math.sum_of(
    pieces(pair, 10).filter(part => part.material == material),
    part => area_of(part.outline),
  )
}

fn rises(measure: fn(Level) -> F64) -> Bool {
  List.filled_by(9, level => measure(level + 1) > measure(level)).all(is_up => is_up)
}

test "each step of height is taller, for a boot and for a sandal" {
  openness = each(0, 9)
  expect rises(height => height_of(pieces(Shoe { ..plain, height, openness }, 10)))
}

test "each step of heel lifts the back of the foot, and each step of sole lifts the ball" {
  expect rises(heel => Last(Shoe { ..plain, heel }).seat.y)
  expect rises(sole => Last(Shoe { ..plain, sole }).ball.y)
}

test "a high-heeled sandal gets taller from its first step of height" {
  // This is the pair on shelf 84, place 2, whose heel used to stand above the strap that was added.
  sandal = Shoe { height: 0, openness: 6, heel: 8, color: 8, sole: 0, toe: 9 }
  expect rises(height => height_of(pieces(Shoe { ..sandal, height }, 10)))
}

test "a sandal that's slightly taller on the leg than a pump is drawn taller" {
  // These are on shelf 59, place 38 and shelf 71, place 63.
  pump = Shoe { height: 0, openness: 5, heel: 8, color: 5, sole: 0, toe: 8 }
  sandal = Shoe { height: 1, openness: 6, heel: 7, color: 4, sole: 0, toe: 7 }
  expect height_of(pieces(sandal, 10)) > height_of(pieces(pump, 10))
}

test "each step of toe is longer, and lower behind its tip" {
  expect rises(
    toe => points_of(Shoe { ..plain, toe }, [:leather]).map(spot => spot.x).max() else 0.0
  )
  expect rises(toe => -Last(Shoe { ..plain, toe }).front(0.3).y)
}

test "each step of openness leaves less leather" {
  height = each(0, 3, 9)
  expect rises(openness => {
    pair = Shoe { ..plain, height, openness }
    area_in(pair, :lining) - area_in(pair, :leather)
  })
}

test "every shoe stands on the shelf, and is no longer than its place" (pair: Shoe) {
  points = pieces(pair, 10).flat_map(part => part.outline)
  expect points.all(spot => spot.x.abs() <= last.longest / 2.0 + 2.0 and spot.y > -0.5)
  expect points.any(spot => spot.y == 0.0)
}
