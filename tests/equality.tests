import wavegrids { Mode, Scene, Viewport }
import ./runs { summary_of }
import ./samples { row_of }

const two_pixels = Viewport { x: 0, y: 0, width: 2, height: 1, columns: 2, rows: 1 }

fn scene_with(cells: [F32?]) -> Scene { Scene.new([row_of(0, 1, cells)]) }

test "a picture with an uncovered pixel equals the same picture painted again" {
  (scene, mode) = (scene_with([0.0]), each(Mode.all))
  expect scene.paint(two_pixels, mode) == scene.paint(two_pixels, mode)
}

test "pictures are equal if their pixels are, however they were made" {
  picture = scene_with([0.0]).paint(two_pixels, :peak)
  expect picture == scene_with([-0.0]).paint(two_pixels, :peak)
  expect picture == summary_of(two_pixels, [(0, scene_with([0.0]))]).highest()
}

test "another height, a dry pixel or another shape makes a picture differ" {
  picture = scene_with([0.0]).paint(two_pixels, :peak)
  expect picture != scene_with([1.0]).paint(two_pixels, :peak)
  expect picture != scene_with([0.0, none]).paint(two_pixels, :peak)

  upright = Viewport { ..two_pixels, columns: 1, rows: 2 }
  expect Scene.new([]).paint(two_pixels, :peak) != Scene.new([]).paint(upright, :peak)
}
