// Paints the wall as it looks through the fisheye.
import browser
import ./fisheye { Mesh }
import ./lens { Lens }
import ./lighting { Look }
import ./mural { Mural }
import ./niche
import ./point { Point }
import ./quad { Quad }
import ./shoe_art { Pen }
import ./slot { Slot, side }
import ./wall { Wall }

// What one frame is painted from. `size` is the canvas's, in its own pixels.
pub data Scene {
  shelves: read Wall,
  picture: read Mural,
  looks: [Look],
  glass: Lens,
  mesh: read Mesh,
  size: Point,
  is_moving: Bool,
}

// The wall is copied from the mural in squares of up to this many places a side.
const largest_patch = 4

// A pair is painted afresh once its place is this much of the canvas in both directions.
const smallest_painted = 0.013

// From this size up, a pair keeps its true proportions and has all of its details.
const smallest_true = 0.025

// While the glass is moving, smaller pairs than this are copied, which is quicker but blurrier.
const smallest_sharp = 0.036

pub fn paint_wall(pen: Pen, scene: Scene) {
  // This shows only through hairline cracks between patches.
  pen.fill_style = "#b39c92"
  pen.fill_rect(0, 0, scene.size.x, scene.size.y)

  var enlarged = List<Slot>()
  for shelf in 0..side by largest_patch {
    for column in 0..side by largest_patch {
      copy_patch(pen, scene, slot.nearest(column, shelf), largest_patch, edit enlarged)
    }
  }

  for place in enlarged.sorted() { paint_place(pen, scene, place) }
}

// A patch can be slanted but not bent, so it's quartered where the wall curves more sharply.
fn copy_patch(pen: Pen, scene: Scene, corner: Slot, size: Int, edit enlarged: List<Slot>) {
  distance = (slot.middle_of(corner) - scene.glass.focus).length()
  if size > 1 and distance < 7.0 * F64(size) {
    half = size / 2
    for offset in [0, half, half * side, half * side + half] {
      copy_patch(pen, scene, corner + offset, half, edit enlarged)
    }

    return
  }

  shape = scene.mesh.outline(corner, size: size)
  if size == 1 and narrowest(shape) >= smallest_painted { enlarged.push(corner) }
  pixels = shape.scaled(scene.size)
  slant_onto(pen, pixels, point.at(F64(size), F64(size)))
  scene.picture.copy_onto(pen, corner, size, pixels.size() / F64(size))
  pen.reset_transform()
}

fn narrowest(shape: Quad) -> F64 { min(shape.size().x, shape.size().y) }

fn paint_place(pen: Pen, scene: Scene, place: Slot) {
  // Whether it's painted or copied, the pair is the one that belongs in this outline.
  claim before Mesh.outline(_, outlined, size) { outlined == place and size == 1 }
  claim before niche.paint_shoes(_, painted) { painted == scene.shelves.at(place) }
  claim before Mural.copy_shoes(_, _, copied) { copied == place }
  claim niche.paint_shoes called or Mural.copy_shoes called

  shape = scene.mesh.outline(place)
  pixels = shape.scaled(scene.size)
  pair = scene.shelves.at(place)

  // The smallest of these are squashed as the mural's copies are, so that none jumps as it grows.
  trueness = min(1.0, (narrowest(shape) - smallest_painted) / (smallest_true - smallest_painted))
  room = scene.picture.tile.toward(pixels.size(), trueness)
  niche.paint_back(pen, pair, scene.looks[place], pixels)
  slant_onto(pen, pixels, room)
  if scene.is_moving and narrowest(shape) < smallest_sharp {
    scene.picture.copy_shoes(pen, place, room)
  } else {
    niche.paint_shoes(pen, pair, room, if trueness < 1.0 { :rough } else { :fine })
  }

  pen.reset_transform()
  niche.paint_veils(pen, scene.looks[place], pixels, trueness)
}

// Sets the pen so that a rectangle from the origin to `size` lands on the shape. Its bottom edge
// lands exactly, so that the shoes stand on the shelf.
fn slant_onto(pen: Pen, shape: Quad, size: Point) {
  across = (shape.bottom_right - shape.bottom_left) / size.x
  sides = (shape.bottom_left + shape.bottom_right - shape.top_left - shape.top_right) / 2.0
  (down, origin) = (sides / size.y, shape.bottom_left - sides)
  pen.set_transform(across.x, across.y, down.x, down.y, origin.x, origin.y)
}
