// Grids and scenes that the tests and the scripts share. A script can't import a .tests file.

import random
import wavegrids { Grid, Layout, Scene }
import ./model { RawGrid }

pub fn scene_of(grids: [RawGrid]) -> Scene { Scene.new(grids_of(grids)) }

pub fn grids_of(grids: [RawGrid]) -> List<Grid> {
  grids.map(raw => Grid.new(raw.layout, raw.heights, raw.dry))
}

// Square cells, which are all water of height 1.
pub fn level_grid(x: Int, y: Int, cell_size: Int, columns: Int, rows: Int) -> Grid {
  layout = Layout { x, y, cell_width: cell_size, cell_height: cell_size, columns, rows }
  Grid.new(layout, List.filled(columns * rows, F32(1.0)), List.filled(columns * rows, false))
}

// A square of square cells with heights from -10 to 10. About `dry_quarters` in four are dry.
pub fn rough_grid(
  edit rng: random.Rng,
  x: Int,
  y: Int,
  cell_size: Int,
  cells: Int,
  dry_quarters: Int = 1,
) -> RawGrid {
  var heights = List<F32>(), dry = List<Bool>()
  for _ in 0..cells * cells {
    heights.push(F32(rng.float() * 20.0 - 10.0))
    dry.push(rng.below(4) < dry_quarters)
  }

  layout = Layout {
    x,
    y,
    cell_width: cell_size,
    cell_height: cell_size,
    columns: cells,
    rows: cells,
  }

  RawGrid { layout, heights, dry }
}
