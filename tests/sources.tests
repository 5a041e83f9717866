import random
import wavegrids { Source, Viewport }
import ./checks { expect_sources }
import ./model
import ./samples { any_grids, any_view, harbor, scene_of }

const view = Viewport { x: 0, y: 0, width: 12, height: 8, columns: 3, rows: 2 }

test "a cell that's cut into pieces is listed once, with what's left of it" {
  expect harbor().sources(view, 0, 0) == [
    Source { grid: 0, column: 0, row: 0, height: 1.0, share: 0.75 },
    Source { grid: 1, column: 0, row: 0, height: 8.0, share: 0.125 },
    Source { grid: 1, column: 1, row: 0, height: none, share: 0.125 },
  ]
}

test "a cell that only touches a pixel isn't listed" {
  expect harbor().sources(view, 2, 0).is_empty()
}

test "a bad viewport is refused" {
  expect harbor().sources(Viewport { ..view, columns: 0 }, 0, 0) fails :not_positive
}

test "a pixel's sources are the finest cells under it" (seed: u64) {
  var rng = random.new(seed)
  grids = any_grids(edit rng)
  shown = any_view(edit rng)
  scene = scene_of(grids)

  for row in 0..shown.rows {
    for column in 0..shown.columns {
      expect_sources(scene.sources(shown, column, row), model.parts_of(grids, shown, column, row))
    }
  }
}
