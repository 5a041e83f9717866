import random
import wavegrids { Grid, Layout, Scene, Source, Viewport }
import ./checks { expect_sources }
import ./model { RawGrid }
import ./samples { any_grids, any_view, sea_with_quay }
import ./scenes { scene_of }

const view = Viewport { x: 0, y: 0, width: 12, height: 8, columns: 3, rows: 2 }

test "a cell that's cut into pieces is listed once, with what's left of it" {
  expect sea_with_quay().sources(view, 0, 0) == [
    Source { grid: 0, column: 0, row: 0, height: 1.0, share: 0.75 },
    Source { grid: 1, column: 0, row: 0, height: 8.0, share: 0.125 },
    Source { grid: 1, column: 1, row: 0, height: none, share: 0.125 },
  ]
}

test "a cell that fills a pixel has a share of exactly 1, whatever lies beside it" {
  sea = Layout { x: 0, y: 0, cell_width: 100, cell_height: 100, columns: 2, rows: 1 }
  bay = Layout { x: 120, y: 33, cell_width: 56, cell_height: 56, columns: 1, rows: 1 }
  scene = Scene.new([Grid.new(sea, [1.0, 2.0], [false; 2]), Grid.new(bay, [3.0], [false])])
  open_sea = Viewport { x: 0, y: 0, width: 100, height: 100, columns: 1, rows: 1 }
  expect scene.sources(open_sea, 0, 0).map(source => source.share) == [1.0]
}

test "a cell that only touches a pixel isn't listed" {
  expect sea_with_quay().sources(view, 2, 0).is_empty()
}

test "a bad viewport is refused" {
  expect sea_with_quay().sources(Viewport { ..view, columns: 0 }, 0, 0) fails :not_positive
}

test "a pixel's sources are the finest cells under it" (seed: u64) {
  var rng = random.new(seed)
  grids = any_grids(edit rng)
  shown = any_view(edit rng)
  scene = scene_of(grids)

  for row in 0..shown.rows {
    for column in 0..shown.columns {
      expect_sources(scene.sources(shown, column, row), model.parts_of(grids, shown, column, row))
    }
  }
}

test "grids outside the viewport change nothing about a pixel's sources" (seed: u64) {
  var rng = random.new(seed)
  grids = any_grids(edit rng)
  shown = any_view(edit rng)

  // These lie just past the viewport's side, where they cut up the grids that reach into it.
  beside = any_grids(edit rng).map(raw => {
    RawGrid { ..raw, layout: Layout { ..raw.layout, x: shown.x + shown.width } }
  })

  (alone, crowded) = (scene_of(grids), scene_of(grids + beside))
  for row in 0..shown.rows {
    for column in 0..shown.columns {
      expect crowded.sources(shown, column, row) == alone.sources(shown, column, row)
    }
  }
}
