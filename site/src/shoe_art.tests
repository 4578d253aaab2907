// A remark is only fair if the pictures show it. So these take every shape that a shoe can have,
// and check that each step of a trait moves the drawing, once it's been scaled to fit, in the
// direction that its words say.
import ./helpers { area_of }
import ./last { Last }
import ./remark
import ./shoe { Trait }
import ./wall { Wall }

// Color has no effect on the pieces, so the shapes are numbered by the other five traits.
const shape_count = 100_000

fn shape(n: Int) -> Shoe {
  Shoe {
    height: n / 10_000,
    openness: n / 1000 % 10,
    heel: n / 100 % 10,
    color: 0,
    sole: n / 10 % 10,
    toe: n % 10,
  }
}

// What the eye goes by, in the last's units. `back` is the top of the shoe above its heel, and
// `bluntness` is how deep the toe is just behind its tip.
data Measures {
  height: F64,
  back: F64,
  cover: F64,
  heel: F64,
  sole: F64,
  toe_length: F64,
  bluntness: F64,
}

fn measure(pair: Shoe, detail: Detail) -> Measures {
  (pieces, form) = (pattern.pieces(pair, detail.fineness), Last(pair))
  sole = pieces[pieces.size - 1].outline
  var height = 0.0, back = 0.0, cover = 0.0, tip = 0.0, toe_top = 0.0
  for piece in pieces {
    for spot in piece.outline {
      (height, tip) = (max(height, spot.y), max(tip, spot.x))
      if spot.x < form.seat.x + 8.0 { back = max(back, spot.y) }
    }

    if piece.material == :leather { cover += area_of(piece.outline) }
    if piece.material == :lining { cover -= area_of(piece.outline) }
    if piece.material is :leather | :insole {
      toe_top = max(toe_top, top_at(piece.outline, form.tip.x - 3.0))
    }
  }

  Measures {
    height,
    back,
    cover,
    heel: top_at(sole, form.seat.x + 1.0),
    sole: top_at(sole, form.ball.x + 1.0),
    toe_length: tip - form.ball.x,
    bluntness: toe_top - form.ball.y,
  }
}

// The highest point at which an upright line meets the outline.
fn top_at(outline: [Point], x: F64) -> F64 {
  var top = 0.0
  for i in 1..outline.size {
    (from, to) = (outline[i - 1], outline[i])
    if (from.x < x) != (to.x < x) {
      top = max(top, from.toward(to, (x - from.x) / (to.x - from.x)).y)
    }
  }

  top
}

// The first shape whose next step of the trait doesn't add more than `least` to what's seen.
fn first_without_gain(which: Trait, least: F64, seen: fn(Int) -> F64) -> Shoe? {
  stride = match which {
    :height => 10_000
    :openness => 1000
    :heel => 100
    :sole => 10
    :toe => 1
    :color => panic("dyes.tests has the colors")
  }

  for n in 0..shape_count {
    if n / stride % 10 < 9 and not (seen(n + stride) - seen(n) > least) { return shape(n) }
  }

  none
}

// The space that the counter gives the pair in hand, in its canvas's pixels.
const counter = Point { x: 288.0 * 0.97, y: 240.0 * 0.86 }

test "for every shoe, each step of a trait shows in the drawing as its words say" {
  set_time_limit(3m)
  detail = each(Detail.fine, Detail.rough)
  all = List.filled_by(shape_count, n => measure(shape(n), detail))

  // Openness is a share of the shoe, whatever its scale.
  expect first_without_gain(:openness, 0.0, n => -all[n].cover) is none

  // The glass makes places of every shape. On the counter, each step has to be worth a pixel.
  rooms = [
    (counter, 1.0),
    (point.at(50.0, 100.0), 0.0),
    (point.at(100.0, 100.0), 0.0),
    (point.at(100.0, 45.0), 0.0),
    (point.at(100.0, 20.0), 0.0),
  ]
  for (room, least) in rooms {
    scales = all.map(sizes => scale_for(sizes.height, room))
    expect first_without_gain(:height, least, n => all[n].height * scales[n]) is none
    expect first_without_gain(:heel, least, n => all[n].heel * scales[n]) is none
    expect first_without_gain(:sole, least, n => all[n].sole * scales[n]) is none
    expect first_without_gain(:toe, least, n => all[n].toe_length * scales[n]) is none
    expect first_without_gain(:toe, 0.0, n => -all[n].bluntness * scales[n]) is none
    for n, sizes in all {
      expect sizes.height <= last.tallest and sizes.height * scales[n] <= room.y
    }
  }
}

// The first two pairs for which a customer asks for more of this trait, though the one that she
// wants shows no more of it. Asking for less is the same two, the other way round.
fn first_belied(pairs: [Shoe], which: Trait, seen: fn(Measures) -> F64) -> (Shoe, Shoe)? {
  rising = pairs.map(pair => (seen(measure(pair, :fine)), pair)).sorted_by(row => row.0)
  for i, (_, wanted) in rising {
    for (_, offered) in rising[i..] {
      if offered.level(which) >= wanted.level(which) { continue }
      if remark.remark_on(offered, wanted)?.about == which { return (offered, wanted) }
    }
  }

  none
}

fn Measures.on_counter(self, length: F64) -> F64 { length * scale_for(@height, counter) }

// An offered pair usually differs from the wanted one in several traits. README.md's known limits
// have the comparisons that this leaves out.
test "for any two pairs on the wall, the pictures bear out what the customer says" {
  set_time_limit(3m)

  // Without their colors, two pairs can only have more remarks about their shapes.
  shapes = Set.of(Wall(wall.shop_seed).pairs.map(pair => Shoe { ..pair, color: 0 })).into_list()

  // How far a shoe reaches up the leg is judged against the foot that's in it, at whatever scale.
  expect first_belied(shapes, :height, sizes => sizes.back - sizes.heel) is none
  expect first_belied(shapes, :heel, sizes => sizes.on_counter(sizes.heel - sizes.sole)) is none
  expect first_belied(shapes, :sole, sizes => sizes.on_counter(sizes.sole)) is none

  // A sandal's toe is a bare footbed, so it's thinner than a closed toe of the same shape.
  for is_sandal in [false, true] {
    alike = shapes.filter(pair => (pair.openness >= 6) == is_sandal)
    expect first_belied(alike, :toe, sizes => -sizes.on_counter(sizes.bluntness)) is none
  }
}
