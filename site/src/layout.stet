// Where the marks on the wall go, so that none hides a ring or a sign.
import ./point { Point }
import ./rect { Rect }

// Words, and the plate or disc that they're painted on.
pub data Label { words: Text, plate: Rect, opacity: F64 = 1.0 }

// How far a sign may shift, as a multiple of its height. That's just enough to get past another.
const sign_reach = 1.2

// How far a number that has to move will go, in pixels, so as not to land on another.
const number_reach = 30.0

pub type Layout {
  pub readonly rings: List<Rect>,
  pub readonly remark: Label?,
  pub readonly numbers: List<Label>,
  pub readonly signs: List<Label>,
}
  // No number or sign touches a ring.
  claim every ring in @rings {
    (every number in @numbers { not number.plate.touches(ring) })
      and every sign in @signs { not sign.plate.touches(ring) }
  }
  // No sign touches another, or a number, or the remark.
  claim are_apart(@signs)
  claim every sign in @signs {
    (every number in @numbers { not sign.plate.touches(number.plate) })
      and if @remark is some(said) { not sign.plate.touches(said.plate) }
  }

spec fn are_apart(labels: [Label]) -> Bool {
  every later in 0..labels.size {
    every earlier in 0..later { not labels[later].plate.touches(labels[earlier].plate) }
  }
}

// Each mark comes where it would be if it were alone. The rings and the remark stay there, the
// numbers make way for the rings, and the signs make way for everything.
pub fn Layout.new(
  take rings: List<Rect>,
  take remark: Label?,
  numbers: [Label],
  signs: [Label],
  canvas: Point,
) -> Layout {
  claim identical(result.rings, rings) and identical(result.remark, remark)

  placed = place_numbers(numbers, rings, canvas)
  var taken = plates_of(placed) + rings
  if remark is some(said) { taken.push(said.plate) }
  Layout { rings, remark, numbers: placed, signs: place_signs(signs, taken, canvas) }
}

fn plates_of(labels: [Label]) -> List<Rect> { labels.map(label => label.plate) }

fn place_numbers(numbers: [Label], rings: [Rect], canvas: Point) -> List<Label> {
  claim every number in result {
    every ring in rings { not number.plate.touches(ring) }
  }

  var placed = List<Label>()
  for i, number in numbers {
    // There's room somewhere, unless the rings fill the canvas.
    var plate = number.plate.find_room(rings, canvas.length(), canvas) else continue
    if plate != number.plate {
      taken = plates_of(placed) + plates_of(numbers[i + 1..]) + rings
      plate = number.plate.find_room(taken, number_reach, canvas) else plate
    }

    placed.push(Label { ..number, plate })
  }

  placed
}

fn place_signs(signs: [Label], taken: [Rect], canvas: Point) -> List<Label> {
  claim are_apart(result)
  claim every sign in result {
    every other in taken { not sign.plate.touches(other) }
  }

  var placed = List<Label>()
  for sign in signs {
    reach = sign.plate.size().y * sign_reach
    plate = sign.plate.find_room(plates_of(placed) + taken, reach, canvas) else continue
    placed.push(Label { ..sign, plate })
  }

  placed
}
