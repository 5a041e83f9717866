import random
import wavegrids { Scene, Viewport }
import ./model
import ./samples { any_grids, any_view, painted_row, pixels_of, row_of, sea_with_quay }
import ./scenes { scene_of }

test "water, land and bare ground are told apart" {
  view = Viewport { x: 0, y: 1, width: 10, height: 1, columns: 10, rows: 1 }
  picture = sea_with_quay().paint(view, :peak)
  expect pixels_of(picture)[..3] == [:water(1.0), :water(8.0), :dry]
  expect picture.at(8, 0) == :uncovered
  expect picture.heights[2] == -F32.infinity() and picture.heights[8].is_nan()
}

test "a dry cell isn't the peak of a trough" {
  expect painted_row(Scene.new([row_of(0, 1, [-3.0, none, -2.0])]), :peak, 3, 1) == [:water(-2.0)]
}

test "a coarse crest doesn't show through a finer grid, wet or dry" {
  scene = Scene.new([row_of(0, 2, [1.0, none]), row_of(0, 6, [9.0])])
  expect painted_row(scene, :peak, 6, 3) == [:water(1.0), :dry, :water(9.0)]
}

test "a crest on a pixel's edge shows on both sides, however little of it is there" {
  scene = Scene.new([row_of(0, 1, [1.0, 7.0, 1.0])])
  expect painted_row(scene, :peak, 3, 2) == [:water(7.0), :water(7.0)]
  expect painted_row(scene, :peak, 3, 3) == [:water(1.0), :water(7.0), :water(1.0)]
}

test "a scene with no grids is uncovered, and a bad viewport is refused" {
  expect painted_row(Scene.new([]), :peak, 5, 2) == [:uncovered, :uncovered]
  expect painted_row(sea_with_quay(), :peak, 0, 2) fails :not_positive
}

test "each pixel is exactly the greatest wet height under it" (seed: u64) {
  var rng = random.new(seed)
  grids = any_grids(edit rng)
  view = any_view(edit rng)
  picture = scene_of(grids).paint(view, :peak)

  for row in 0..view.rows {
    for column in 0..view.columns {
      expect picture.at(column, row) == model.peak(model.parts_of(grids, view, column, row))
    }
  }
}
