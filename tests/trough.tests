import random
import wavegrids { Scene, Viewport }
import ./model
import ./samples {
  any_grids, any_view, close_view, coast, painted_row, pixels_of, row_of, wide_view,
}
import ./scenes { scene_of }

test "a trough is the least water under a pixel, and land and bare ground are as in a peak" {
  scene = coast([0.5, -3.0], [4.0, none])
  expect pixels_of(scene.paint(wide_view, :trough)) == [:water(0.5), :water(-3.0), :uncovered]
  expect pixels_of(scene.paint(close_view, :trough)) == [:water(4.0), :dry]
}

test "a dry cell isn't the trough of a crest" {
  expect painted_row(Scene.new([row_of(0, 1, [3.0, none, 2.0])]), :trough, 3, 1) == [:water(2.0)]
}

test "a coarse trough doesn't show through a finer grid, wet or dry" {
  scene = Scene.new([row_of(0, 2, [1.0, none]), row_of(0, 6, [-9.0])])
  expect painted_row(scene, :trough, 6, 3) == [:water(1.0), :dry, :water(-9.0)]
}

test "a trough keeps its cell's bits, even the sign of a zero" {
  heights: List<F32> = [0.0, -0.0, 1e-45, F32.max_value(), F32.min_value()]
  scene = Scene.new([row_of(0, 1, heights.map(height => some(height)))])
  picture = scene.paint(Viewport { x: 0, y: 0, width: 5, height: 1, columns: 5, rows: 1 }, :trough)
  expect picture.heights.map(height => height.bits()) == heights.map(height => height.bits())
}

test "each pixel is exactly the least wet height under it" (seed: u64) {
  var rng = random.new(seed)
  grids = any_grids(edit rng)
  view = any_view(edit rng)
  picture = scene_of(grids).paint(view, :trough)

  for row in 0..view.rows {
    for column in 0..view.columns {
      expect picture.at(column, row) == model.trough(model.parts_of(grids, view, column, row))
    }
  }
}
