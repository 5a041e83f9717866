// Checks that adding a small frame to a large map takes at most four times as long as painting its
// peaks, whatever its shape. Some shapes have too little margin to be timed beside other scripts,
// as they would be in test/.

import random
import wavegrids { Grid, Scene }
import /tests/scenes { level_grid }
import /tests/timing { adds_quickly }

// It covers a thousandth to a hundredth of the map, and can be as wide as it or as tall.
fn any_grid(edit rng: random.Rng) -> Grid {
  (columns, rows) = [(1600, 1), (400, 9), (120, 120), (16, 225), (2, 900)][rng.below(5)]
  (x, y) = (rng.below(160_001 - 100 * columns), rng.below(90_001 - 100 * rows))
  level_grid(x, y, 100, columns, rows)
}

fn main() -> u8 {
  var rng = random.new(1), status: u8 = 0
  for trial in 0..30 {
    var grids = List<Grid>()
    for _ in 0..trial % 6 { grids.push(any_grid(edit rng)) }

    name = "{grids.map(grid => (grid.layout.columns, grid.layout.rows))}"
    if not adds_quickly(name, Scene.new(grids)) { status = 1 }
  }

  status
}
