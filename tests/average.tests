import random
import wavegrids { Scene, Viewport }
import ./checks { expect_mean }
import ./model
import ./samples { any_grids, any_view, painted_row, row_of, sea_with_quay }
import ./scenes { scene_of }

test "dry cells and bare ground don't pull an average toward zero" {
  scene = Scene.new([row_of(0, 1, [4.0, none, none, 2.0])])
  expect painted_row(scene, :average, 8, 1) == [:water(3.0)]
  expect painted_row(scene, :average, 5, 5) == [:water(4.0), :dry, :dry, :water(2.0), :uncovered]
}

test "water at height zero does count" {
  expect painted_row(Scene.new([row_of(0, 1, [4.0, 0.0])]), :average, 2, 1) == [:water(2.0)]
}

test "a coarse cell counts only for the ground that it owns" {
  // It has 12 units at height 1, beside 2 at height 8 and 2 that are dry.
  view = Viewport { x: 0, y: 0, width: 4, height: 4, columns: 1, rows: 1 }
  expect sea_with_quay().paint(view, :average).at(0, 0) == :water(2.0)
}

test "a pixel that straddles two cells weighs them by area" {
  scene = Scene.new([row_of(0, 1, [0.0, 3.0, 9.0])])
  expect painted_row(scene, :average, 3, 2) == [:water(1.0), :water(7.0)]
}

test "level water stays exactly level" {
  level: F32 = each(0.1, -7.3, 1e-44, F32.max_value(), F32.min_value())
  scene = Scene.new([row_of(0, 7, [level, level, level]), row_of(5, 1, [level, none, level])])
  expect painted_row(scene, :average, 21, each(1, 4, 13)).all(pixel => pixel == :water(level))
}

test "each pixel is the mean of the water under it, and lies within its heights" (seed: u64) {
  var rng = random.new(seed)
  grids = any_grids(edit rng)
  view = any_view(edit rng)
  picture = scene_of(grids).paint(view, :average)

  for row in 0..view.rows {
    for column in 0..view.columns {
      expect_mean(picture.at(column, row), model.parts_of(grids, view, column, row))
    }
  }
}
