fn brightness(color: Str) -> Int {
  hex = color[1..].parse_digits(16) else panic("a color is written in hex")
  (hex >> 16) * 299 + ((hex >> 8) & 255) * 587 + (hex & 255) * 114
}

test "each color is darker than the one before" {
  expect dyes.size == 10
  for i in 1..10 {
    expect brightness(dyes[i].leather) < brightness(dyes[i - 1].leather)
  }
}
