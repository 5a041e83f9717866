// The spec, written slowly and plainly. It looks at one point of ground at a time, and calls none
// of the package's code.

import wavegrids { Layout }

// What a caller knows of a grid.
pub data RawGrid { layout: Layout, heights: List<F32>, dry: List<Bool> }

pub data Cell { grid: Int, row: Int, column: Int }

// Returns the finest cell over the unit square whose corner is at (x, y).
pub fn cell_at(grids: [RawGrid], x: Int, y: Int) -> Cell? {
  var finest: Cell? = none, finest_area = Int.max_value()
  for grid, raw in grids {
    layout = raw.layout
    column = (x - layout.x).floor_div(layout.cell_width)
    row = (y - layout.y).floor_div(layout.cell_height)
    area = layout.cell_width * layout.cell_height
    if 0 <= column < layout.columns and 0 <= row < layout.rows and area <= finest_area {
      finest = Cell { grid, row, column }
      finest_area = area
    }
  }

  finest
}
