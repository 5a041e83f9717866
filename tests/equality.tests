import random
import wavegrids { Mode, Picture, Scene, Viewport }
import ./runs { summary_of }
import ./samples { any_grids, any_view, pixels_of, row_of }
import ./scenes { scene_of }

const two_pixels = Viewport { x: 0, y: 0, width: 2, height: 1, columns: 2, rows: 1 }

fn scene_with(cells: [F32?]) -> Scene { Scene.new([row_of(0, 1, cells)]) }

test "a picture with an uncovered pixel equals the same picture painted again" {
  (scene, mode) = (scene_with([0.0]), each(Mode.all))
  expect scene.paint(two_pixels, mode) == scene.paint(two_pixels, mode)
}

test "pictures are equal if their pixels are, however they were made" {
  picture = scene_with([0.0]).paint(two_pixels, :peak)
  expect picture == scene_with([-0.0]).paint(two_pixels, :peak)
  expect picture == summary_of(two_pixels, [(0, scene_with([0.0]))]).highest()
}

test "another height, a dry pixel or another shape makes a picture differ" {
  picture = scene_with([0.0]).paint(two_pixels, :peak)
  expect picture != scene_with([1.0]).paint(two_pixels, :peak)
  expect picture != scene_with([0.0, none]).paint(two_pixels, :peak)

  upright = Viewport { ..two_pixels, columns: 1, rows: 2 }
  expect Scene.new([]).paint(two_pixels, :peak) != Scene.new([]).paint(upright, :peak)
}

// Views of a few pixels often give the same picture of different scenes.
test "any two pictures are equal just when their shapes and pixels are" (seed: u64) {
  var rng = random.new(seed), pictures = List<Picture>()
  for _ in 0..8 {
    scene = scene_of(any_grids(edit rng))
    view = Viewport { ..any_view(edit rng), columns: 1 + rng.below(3), rows: 1 + rng.below(3) }
    for mode in Mode.all { pictures.push(scene.paint(view, mode)) }
  }

  for a in pictures {
    for b in pictures {
      expect (a == b) == (a.columns == b.columns and pixels_of(a) == pixels_of(b))
    }
  }
}

test "painting any scene twice gives equal pictures" (seed: u64, mode: Mode) {
  var rng = random.new(seed)
  (grids, view) = (any_grids(edit rng), any_view(edit rng))
  expect scene_of(grids).paint(view, mode) == scene_of(grids).paint(view, mode)
}
