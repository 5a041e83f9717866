// Scenes for the tests.

import random
import wavegrids { Grid, Layout, Mode, Picture, Pixel, Scene, Viewport }
import ./model { RawGrid }

// Up to six grids near the origin, which overlap, tie, cut each other's cells and leave gaps.
pub fn any_grids(edit rng: random.Rng) -> List<RawGrid> {
  var grids = List<RawGrid>()
  for _ in 0..rng.below(7) {
    (cell_width, cell_height) = (1 + rng.below(5), 1 + rng.below(5))
    grids.push(any_cells(edit rng, Layout {
      x: rng.below(16) - 12,
      y: rng.below(16) - 12,
      cell_width,
      cell_height,
      columns: 1 + rng.below(20 / cell_width),
      rows: 1 + rng.below(20 / cell_height),
    }))
  }

  grids
}

// Dry cells store numbers that would show if they leaked. Some grids are all below zero, where a
// dry cell that counted as zero would be the peak.
pub fn any_cells(edit rng: random.Rng, layout: Layout) -> RawGrid {
  dry_quarters = rng.below(5)
  lowest = if rng.below(2) == 0 { -20.0 } else { -5.0 }
  junk: [F32; 4] = [0.0, 9999.0, F32.nan(), F32.infinity()]

  var heights = List<F32>(), dry = List<Bool>()
  for _ in 0..layout.columns * layout.rows {
    is_dry = rng.below(4) < dry_quarters
    dry.push(is_dry)
    heights.push(if is_dry { junk[rng.below(4)] } else { F32(lowest + 15.0 * rng.float()) })
  }

  RawGrid { layout, heights, dry }
}

// A view of some of `any_grids`. Each axis may enlarge or combine, by a ratio that's seldom whole.
pub fn any_view(edit rng: random.Rng) -> Viewport {
  Viewport {
    x: rng.below(16) - 14,
    y: rng.below(16) - 14,
    width: 1 + rng.below(32),
    height: 1 + rng.below(32),
    columns: 1 + rng.below(1 + rng.below(40)),
    rows: 1 + rng.below(1 + rng.below(60)),
  }
}

// Four coarse cells at heights 1, 2, 3 and 4. A fine grid of two cells, one of them dry, lies in
// the middle of the first.
pub fn sea_with_quay() -> Scene {
  sea = Layout { x: 0, y: 0, cell_width: 4, cell_height: 4, columns: 2, rows: 2 }
  quay = Layout { x: 1, y: 1, cell_width: 1, cell_height: 2, columns: 2, rows: 1 }
  Scene.new([
    Grid.new(sea, [1.0, 2.0, 3.0, 4.0], [false; 4]),
    Grid.new(quay, [8.0, 50.0], [false, true]),
  ])
}

// A row of square cells that starts at (x, 0). A cell with no height is dry.
pub fn row_of(x: Int, cell_size: Int, cells: [F32?]) -> Grid {
  layout = Layout {
    x,
    y: 0,
    cell_width: cell_size,
    cell_height: cell_size,
    columns: cells.size,
    rows: 1,
  }

  Grid.new(layout, cells.map(cell => cell else 0.0), cells.map(cell => cell is none))
}

// The open sea in two cells, and a harbor of two finer ones that covers half of the second.
const sea_layout = Layout { x: 0, y: 0, cell_width: 4, cell_height: 4, columns: 2, rows: 1 }
const harbor_layout = Layout { x: 6, y: 0, cell_width: 2, cell_height: 2, columns: 1, rows: 2 }

// The wide view has a pixel for each cell of the sea, and one beyond. The close one has the harbor.
pub const wide_view = Viewport { x: 0, y: 0, width: 12, height: 4, columns: 3, rows: 1 }
pub const close_view = Viewport { x: 6, y: 0, width: 2, height: 4, columns: 1, rows: 2 }

// A cell with no height is dry, and stores -99. With no cells for the harbor, there's only the sea.
pub fn coast(sea_cells: [F32?], harbor_cells: [F32?] = []) -> Scene {
  var grids: List<Grid> = [grid_of(sea_layout, sea_cells)]
  if not harbor_cells.is_empty() { grids.push(grid_of(harbor_layout, harbor_cells)) }
  Scene.new(grids)
}

pub fn grid_of(layout: Layout, cells: [F32?]) -> Grid {
  Grid.new(layout, cells.map(cell => cell else -99.0), cells.map(cell => cell is none))
}

pub fn pixels_of(picture: Picture) -> List<Pixel> {
  List.filled_by(picture.heights.size, i => picture.at(i % picture.columns, i / picture.columns))
}

// Paints one row of pixels, over the ground from (0, 0) to (width, 1).
pub fn painted_row(scene: Scene, mode: Mode, width: Int, columns: Int) -> List<Pixel> {
  pixels_of(scene.paint(Viewport { x: 0, y: 0, width, height: 1, columns, rows: 1 }, mode))
}
