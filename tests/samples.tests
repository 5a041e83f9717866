// Scenes for the tests.

import random
import wavegrids { Grid, Layout, Scene }
import ./model { RawGrid }

pub fn scene_of(grids: [RawGrid]) -> Scene {
  Scene.new(grids.map(raw => Grid.new(raw.layout, raw.heights, raw.dry)))
}

// Up to six grids near the origin, which overlap, tie, cut each other's cells and leave gaps.
pub fn any_grids(edit rng: random.Rng) -> List<RawGrid> {
  var grids = List<RawGrid>()
  for _ in 0..rng.below(7) {
    (cell_width, cell_height) = (1 + rng.below(5), 1 + rng.below(5))
    grids.push(any_cells(edit rng, Layout {
      x: rng.below(16) - 12,
      y: rng.below(16) - 12,
      cell_width,
      cell_height,
      columns: 1 + rng.below(20 / cell_width),
      rows: 1 + rng.below(20 / cell_height),
    }))
  }

  grids
}

// Dry cells store numbers that would show if they leaked. Some grids are all below zero, where a
// dry cell that counted as zero would be the peak.
pub fn any_cells(edit rng: random.Rng, layout: Layout) -> RawGrid {
  dry_quarters = rng.below(5)
  lowest = if rng.below(2) == 0 { -20.0 } else { -5.0 }
  junk: [F32; 4] = [0.0, 9999.0, F32.nan(), F32.infinity()]

  var heights = List<F32>(), dry = List<Bool>()
  for _ in 0..layout.columns * layout.rows {
    is_dry = rng.below(4) < dry_quarters
    dry.push(is_dry)
    heights.push(if is_dry { junk[rng.below(4)] } else { F32(lowest + 15.0 * rng.float()) })
  }

  RawGrid { layout, heights, dry }
}
