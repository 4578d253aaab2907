// Paints the wall as it looks through the fisheye.
import browser
import ./drawing { Pen }
import ./fisheye { Mesh }
import ./lens { Lens }
import ./lighting { Look }
import ./mural { Mural }
import ./niche { Space }
import ./patches { Patch }
import ./point { Point }
import ./quad { Quad }
import ./slot { Slot }
import ./wall { Wall }

// What one frame is painted from. `size` is the canvas's, in its own pixels.
pub data Scene {
  shelves: read Wall,
  picture: read Mural,
  looks: [Look],
  glass: Lens,
  mesh: read Mesh,
  size: Point,
  is_moving: Bool,
}

// A pair is painted afresh once its place is this much of the canvas in both directions.
const smallest_painted = 0.013

// From this size up, a pair keeps its true proportions and has all of its details.
const smallest_true = 0.025

// While the glass is moving, smaller pairs than this are copied, which is quicker but blurrier.
const smallest_sharp = 0.036

pub fn paint_wall(pen: Pen, scene: Scene) {
  // This shows only through hairline cracks between patches.
  pen.fill_style = "#b39c92"
  pen.fill_rect(0, 0, scene.size.x, scene.size.y)

  var enlarged = List<Slot>()
  for patch in patches.cover(scene.mesh, scene.glass.focus) {
    copy_patch(pen, scene, patch)
    if patch.size == 1 and narrowest(scene.mesh.outline(patch.corner)) >= smallest_painted {
      enlarged.push(patch.corner)
    }
  }

  for place in enlarged.sorted() { paint_place(pen, scene, place) }
}

fn copy_patch(pen: Pen, scene: Scene, patch: Patch) {
  // The square that's copied is the one whose outline it's laid on.
  claim before Mesh.outline(_, outlined, span) { outlined == patch.corner and span == patch.size }
  claim before Mural.copy_onto(_, _, copied, span) { copied == patch.corner and span == patch.size }
  claim Mural.copy_onto called

  Patch { corner, size } = patch
  pixels = scene.mesh.outline(corner, size: size).scaled(scene.size)
  drawing.set_slant(pen, pixels.slant(point.at(F64(size), F64(size))))
  scene.picture.copy_onto(pen, corner, size, pixels.size() / F64(size))
  pen.reset_transform()
}

fn narrowest(shape: Quad) -> F64 { min(shape.size().x, shape.size().y) }

fn paint_place(pen: Pen, scene: Scene, place: Slot) {
  // Whether it's painted or copied, the pair is the one that belongs in this outline.
  claim before Mesh.outline(_, outlined, size) { outlined == place and size == 1 }
  claim before niche.paint_shoes(_, painted) { painted == scene.shelves.at(place) }
  claim before Mural.copy_shoes(_, _, copied) { copied == place }

  // A place has its pair or else a card, and never both.
  claim (niche.paint_shoes called or Mural.copy_shoes called) != scene.looks[place].is_empty
  claim (niche.paint_card called) == scene.looks[place].is_empty

  // So are the color behind it and its light.
  claim before niche.paint_back(_, backed, look) {
    backed == scene.shelves.at(place) and look == scene.looks[place]
  }

  claim before niche.paint_veils(_, look) { look == scene.looks[place] }

  shape = scene.mesh.outline(place)
  pixels = shape.scaled(scene.size)

  // The smallest of these are squashed as the mural's copies are, so that none jumps as it grows.
  trueness = min(1.0, (narrowest(shape) - smallest_painted) / (smallest_true - smallest_painted))
  room = scene.picture.tile.toward(pixels.size(), trueness)
  space = Space { shape: pixels, room, slant: pixels.slant(room), closeness: trueness }
  shown = niche.pair_at(scene.shelves, scene.looks, place)
  niche.paint(pen, shown, scene.looks[place], space, pair => {
    if scene.is_moving and narrowest(shape) < smallest_sharp {
      scene.picture.copy_shoes(pen, place, room)
    } else {
      niche.paint_shoes(pen, pair, room, if trueness < 1.0 { :rough } else { :fine })
    }
  })
}
