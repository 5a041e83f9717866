// The spec, written slowly and plainly. It looks at one point of ground at a time, and calls none
// of the package's code.

import wavegrids { Layout, Pixel, Viewport }

// What a caller knows of a grid.
pub data RawGrid { layout: Layout, heights: List<F32>, dry: List<Bool> }

pub data Cell { grid: Int, row: Int, column: Int }

// Returns the finest cell over the unit square whose corner is at (x, y).
pub fn cell_at(grids: [RawGrid], x: Int, y: Int) -> Cell? {
  var finest: Cell? = none, finest_area = Int.max_value()
  for grid, raw in grids {
    layout = raw.layout
    column = (x - layout.x).floor_div(layout.cell_width)
    row = (y - layout.y).floor_div(layout.cell_height)
    area = layout.cell_width * layout.cell_height
    if 0 <= column < layout.columns and 0 <= row < layout.rows and area <= finest_area {
      finest = Cell { grid, row, column }
      finest_area = area
    }
  }

  finest
}

pub data Part { cell: Cell, height: F32?, share: F64 }

// Returns the cells under a pixel, from the giant fine grid that the package never builds.
pub fn parts_of(grids: [RawGrid], view: Viewport, column: Int, row: Int) -> List<Part> {
  var areas = Map<Cell, Int>()
  for (y, tall) in units_under(view.height, view.rows, row) {
    for (x, wide) in units_under(view.width, view.columns, column) {
      cell = cell_at(grids, view.x + x, view.y + y) else continue
      areas.get_or_insert(cell, 0) += wide * tall
    }
  }

  parts = areas.map((cell, area) => {
    raw = grids[cell.grid]
    i = cell.row * raw.layout.columns + cell.column
    height: F32? = if raw.dry[i] { none } else { raw.heights[i] }
    Part { cell, height, share: F64(area) / F64(view.width * view.height) }
  })

  parts.sorted_by(each => (each.cell.grid, each.cell.row, each.cell.column))
}

// Returns each unit that a pixel overlaps, and by how much, in units of 1 / pixels.
fn units_under(size: Int, pixels: Int, pixel: Int) -> List<(Int, Int)> {
  var units = List<(Int, Int)>()
  for unit in 0..size {
    overlap = min((unit + 1) * pixels, (pixel + 1) * size) - max(unit * pixels, pixel * size)
    if overlap > 0 { units.push((unit, overlap)) }
  }

  units
}

pub fn peak(parts: [Part]) -> Pixel {
  if parts.is_empty() { return :uncovered }
  :water(parts.filter_map(each => each.height).max_by(height => height) else return :dry)
}

// Returns none if no part is wet.
pub fn mean(parts: [Part]) -> F64? {
  var volume = 0.0, area = 0.0
  for each in parts {
    height = each.height else continue
    volume += F64(height) * each.share
    area += each.share
  }

  if area > 0.0 { volume / area } else { none }
}
