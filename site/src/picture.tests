// Reads the wall back from the canvas's pixels, place by place.
import test_tabs { BrowserTab, TestColor }
import ./fisheye { Mesh }
import ./helpers { canvas, pixel, within }
import ./kind
import ./ladder_art
import ./lens { Lens }
import ./point { Point }
import ./slot { Slot, slot_count }
import ./wall { Wall }

// The canvas of a tab whose glass is known. `size` is in pixels.
pub data Picture { tab: BrowserTab, glass: Lens, mesh: Mesh, size: Point, signs: List<Point> }

pub fn Picture.new(tab: BrowserTab, shelves: Wall, glass: Lens) -> Picture {
  (mesh, size) = (Mesh(glass), pixel(tab, point.at(1.0, 1.0)))
  signs = kind.signs(shelves).map(sign => mesh.outline(sign.place).middle().times(size))
  Picture { tab, glass, mesh, size, signs }
}

// The color that's this share of the way across and down a place.
pub fn Picture.color_in(self, place: Slot, share: Point) -> TestColor {
  Point { x, y } = within(@mesh, place, share).times(@size)
  @tab.color_at(canvas, x, y)
}

// Whether a color shows at any of these shares of the way across and down a place. The small places
// are copied in flat patches, which stray from the curved mesh by a part of a place, so one spot
// wouldn't do.
pub fn Picture.shows(self, place: Slot, color: Str, across: [F64], down: [F64], blur: Int) -> Bool {
  down.any(y => across.any(x => difference(@color_in(place, point.at(x, y)), color) <= blur))
}

// Any two colors of the wall differ by more than twice the blur that's allowed here.
pub fn Picture.has_backdrop(self, place: Slot, color: Str) -> Bool {
  @shows(place, color, [0.7, 0.88, 0.5, 0.3, 0.1], [0.35, 0.55, 0.2, 0.7], 4)
}

// The pixel in the middle of a place.
pub fn Picture.middle_of(self, place: Slot) -> Point { @mesh.outline(place).middle().times(@size) }

// The places that the ladder, the rim of the glass and the signs leave in view.
pub fn Picture.clear_places(self) -> List<Slot> {
  places = List<Slot>
    .filled_by(slot_count, place => place)
    .filter(place => { not @is_covered(@mesh.outline(place).middle()) })

  expect places.size > 8500
  places
}

fn Picture.is_covered(self, spot: Point) -> Bool {
  (offset, unit) = (spot - @glass.center(), @size.length() / 1200.0)
  beyond_rim = offset.length() - ladder_art.rim
  beyond_rim.abs() < 0.01
    or (beyond_rim > 0.0 and offset.x.abs() * @size.x < 25.0 * unit)
    or @signs.any(sign => {
      // A sign is pushed in from the edge of the canvas.
      middle = point.at(sign.x.clamp(66.0, @size.x - 66.0), sign.y.clamp(12.0, @size.y - 12.0))
      (middle.x - spot.x * @size.x).abs() < 70.0 and (middle.y - spot.y * @size.y).abs() < 14.0
    })
}

// The most that a pixel differs from a color such as "#9c2338", in red, green or blue.
pub fn difference(seen: TestColor, color: Str) -> Int {
  hex = color[1..].parse_digits(16) else panic("a color is written in hex")
  (red, green, blue) = (hex >> 16, (hex >> 8) & 255, hex & 255)
  max((seen.r - red).abs(), max((seen.g - green).abs(), (seen.b - blue).abs()))
}
