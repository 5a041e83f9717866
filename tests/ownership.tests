import random
import wavegrids { Grid, Layout, Scene }
import ./model
import ./samples { any_grids }
import ./scenes { scene_of }

test "every point is in one stretch, of the finest grid over it" (seed: u64) {
  var rng = random.new(seed)
  grids = any_grids(edit rng)
  scene = scene_of(grids)

  for y in -13..24 {
    stretches = scene.stretches(y)
    expect stretches.map(stretch => stretch.x.start).is_sorted()
    for x in -13..24 {
      owners = stretches.filter(stretch => stretch.x.has(x))
      expect owners.size <= 1
      expect owners.first()?.grid == model.cell_at(grids, x, y)?.grid
    }
  }
}

fn one_cell(cell_width: Int, cell_height: Int) -> Grid {
  Grid.new(Layout { x: 0, y: 0, cell_width, cell_height, columns: 1, rows: 1 }, [0.0], [false])
}

test "fineness goes by a cell's area, even if that doesn't fit in 64 bits" {
  expect Scene.new([one_cell(1, 8), one_cell(3, 3)]).stretches(0).map(s => s.grid) == [0, 1]
  expect Scene.new([one_cell(1, 10), one_cell(3, 3)]).stretches(0).map(s => s.grid) == [1]

  huge = Scene.new([one_cell(1 << 62, 1 << 61), one_cell(1 << 62, 1 << 62)])
  expect huge.stretches(0).map(s => s.grid) == [0]
}
