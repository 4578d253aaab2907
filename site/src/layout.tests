const phone = Point { x: 380.0, y: 400.0 }

fn ring_at(x: F64, y: F64) -> Rect { Rect.around(point.at(x, y), point.at(14.0, 14.0)) }

fn number_at(x: F64, y: F64) -> Label {
  Label { words: "1", plate: Rect.near(point.at(x, y), point.at(17.0, 17.0), phone) }
}

fn sign_at(x: F64, y: F64) -> Label {
  Label { words: "FLATS", plate: Rect.near(point.at(x, y), point.at(60.0, 14.0), phone) }
}

test "marks that hide no ring or sign stay where they are" {
  numbers: List<Label> = [number_at(100.0, 100.0), number_at(104.0, 100.0), number_at(380.0, 0.0)]
  signs: List<Label> = [sign_at(200.0, 100.0), sign_at(200.0, 116.0)]
  marks = Layout([ring_at(100.0, 118.0)], sign_at(200.0, 200.0), numbers, signs, phone)
  expect marks.numbers == numbers and marks.signs == signs
}

test "a sign shifts by a little to get past another, and is left out if that won't do" {
  marks = Layout([], none, [], List.filled(4, sign_at(200.0, 100.0)), phone)
  expect marks.signs.map(sign => sign.plate.middle().y) == [100.0, 84.0, 116.0]
}

test "a number that steps off a ring doesn't land on another number" {
  numbers = [number_at(100.0, 98.0), number_at(100.0, 80.0)]
  marks = Layout([ring_at(100.0, 100.0)], none, numbers, [], phone)
  expect marks.numbers == [number_at(120.0, 98.0), numbers[1]]
}

test "a number is still shown when forty rings hem it into a corner" {
  rings = List.filled_by(40, i => ring_at(F64(i % 7) * 34.0, F64(i / 7) * 34.0))
  expect Layout(rings, none, [number_at(0.0, 0.0)], [], phone).numbers.size == 1
}

test "no sign shifts far, and nor does a number that has one ring to clear" (
  spots: List<(u8, u8)>,
) {
  signs = List.filled_by(spots.size, i => {
    Label { ..sign_at(F64(spots[i].0), F64(spots[i].1)), words: "{i}" }
  })

  for sign in Layout([], none, [], signs, phone).signs {
    home = signs.first_where(other => other.words == sign.words) else panic("it was asked for")
    expect (sign.plate.middle() - home.plate.middle()).length() < 17.0
    expect (sign.plate.size() - home.plate.size()).length() < 0.001
  }

  for (x, y) in spots {
    home = number_at(F64(x), F64(y))
    moved = Layout([ring_at(8.0, 8.0)], none, [home], [], phone).numbers[0]
    expect (moved.plate.middle() - home.plate.middle()).length() < 19.0
  }
}
