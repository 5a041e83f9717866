// The terms that the claims about scenes and pictures use. They're written from the spec, in what
// the caller gave, and know nothing of tiles, strips or walks. No function here is run.
//
// A point (x, y) stands for the unit square of ground that has its corner there.

import ./grid { Grid, Layout }
import ./picture { Pixel }
import ./viewport { Viewport }

pub spec fn covers(layout: Layout, x: Int, y: Int) -> Bool {
  layout.x <= x < layout.x + layout.columns * layout.cell_width
    and layout.y <= y < layout.y + layout.rows * layout.cell_height
}

pub spec fn cell_area(layout: Layout) -> Int { layout.cell_width * layout.cell_height }

// The grid covers the point, and no grid that does has smaller cells, or ties and comes later.
pub spec fn owns(grids: [Grid], grid: Int, x: Int, y: Int) -> Bool {
  0 <= grid < grids.size and covers(grids[grid].layout, x, y) and every i, other in grids {
    if covers(other.layout, x, y) {
      cell_area(grids[grid].layout) < cell_area(other.layout)
        or (cell_area(grids[grid].layout) == cell_area(other.layout) and grid >= i)
    }
  }
}

// A cell of one of the grids.
pub data Cell { grid: Int, column: Int, row: Int }

// A pixel of a viewport.
pub spec data Spot { view: Viewport, column: Int, row: Int }

// Along one axis, whether a pixel overlaps the unit of ground that's `unit` from the viewport's
// edge. The pixel goes from pixel * size / pixels to (pixel + 1) * size / pixels.
pub spec fn overlaps(size: Int, pixels: Int, pixel: Int, unit: Int) -> Bool {
  unit * pixels < (pixel + 1) * size and pixel * size < (unit + 1) * pixels
}

pub spec fn shows(spot: Spot, x: Int, y: Int) -> Bool {
  overlaps(spot.view.width, spot.view.columns, spot.column, x - spot.view.x)
    and overlaps(spot.view.height, spot.view.rows, spot.row, y - spot.view.y)
}

pub spec fn is_in(layout: Layout, cell: Cell, x: Int, y: Int) -> Bool {
  cell.column * layout.cell_width <= x - layout.x < (cell.column + 1) * layout.cell_width
    and cell.row * layout.cell_height <= y - layout.y < (cell.row + 1) * layout.cell_height
}

// A cell contributes to a pixel if it has some ground under it that no finer grid covers.
pub spec fn contributes(grids: [Grid], cell: Cell, spot: Spot) -> Bool {
  opaque
  any x: Int {
    any y: Int {
      shows(spot, x, y)
        and owns(grids, cell.grid, x, y)
        and is_in(grids[cell.grid].layout, cell, x, y)
    }
  }
}

// A cell's height, or none if it's dry.
pub spec fn water_in(grids: [Grid], cell: Cell) -> F32? {
  if 0 <= cell.grid < grids.size { grids[cell.grid].water_at(cell.column, cell.row) } else { none }
}

// The pixel is exactly the greatest wet height among the cells that contribute to it.
pub spec fn is_peak(pixel: Pixel, grids: [Grid], spot: Spot) -> Bool {
  match pixel {
    :water(peak) => (any cell: Cell {
      contributes(grids, cell, spot)
        and water_in(grids, cell) is some(height)
        and identical(height, peak)
    })
      and every cell: Cell {
        if contributes(grids, cell, spot) and water_in(grids, cell) is some(height) {
          height <= peak
        }
      }
    :dry => (any cell: Cell { contributes(grids, cell, spot) }) and every cell: Cell {
      if contributes(grids, cell, spot) { water_in(grids, cell) is none }
    }
    :uncovered => every cell: Cell { not contributes(grids, cell, spot) }
  }
}

// The pixel is exactly the least wet height among the cells that contribute to it. With no water,
// it's what a peak would be.
pub spec fn is_trough(pixel: Pixel, grids: [Grid], spot: Spot) -> Bool {
  match pixel {
    :water(trough) => (any cell: Cell {
      contributes(grids, cell, spot)
        and water_in(grids, cell) is some(height)
        and identical(height, trough)
    })
      and every cell: Cell {
        if contributes(grids, cell, spot) and water_in(grids, cell) is some(height) {
          height >= trough
        }
      }
    :dry | :uncovered => is_peak(pixel, grids, spot)
  }
}

// The point is in the cell, and no finer grid covers it.
pub spec fn is_own_cell(grids: [Grid], cell: Cell, x: Int, y: Int) -> Bool {
  owns(grids, cell.grid, x, y) and is_in(grids[cell.grid].layout, cell, x, y)
}

// A cell is hidden if finer grids cover all of its ground.
pub spec fn is_hidden(grids: [Grid], cell: Cell) -> Bool {
  opaque
  every x: Int {
    every y: Int { not is_own_cell(grids, cell, x, y) }
  }
}

// Along one axis, whether a cell's center is less than one cell from a point that's `offset` from
// its grid's edge. Both sides are doubled, since a center can fall on a half unit.
pub spec fn is_near(cell_size: Int, cells: Int, cell: Int, offset: Int) -> Bool {
  0 <= cell < cells and (2 * cell - 1) * cell_size < 2 * offset < (2 * cell + 3) * cell_size
}

// The cell is wet, isn't hidden, and is one of those around the point in the grid that owns it.
pub spec fn is_water_near(grids: [Grid], cell: Cell, x: Int, y: Int) -> Bool {
  if not owns(grids, cell.grid, x, y) { return false }
  layout = grids[cell.grid].layout
  is_near(layout.cell_width, layout.columns, cell.column, x - layout.x)
    and is_near(layout.cell_height, layout.rows, cell.row, y - layout.y)
    and water_in(grids, cell) is not none
    and not is_hidden(grids, cell)
}

// The two cells are in the same row or column, or there's water in one of the two between them.
pub spec fn is_joined(grids: [Grid], own: Cell, cell: Cell, x: Int, y: Int) -> Bool {
  cell.column == own.column
    or cell.row == own.row
    or is_water_near(grids, Cell { ..own, column: cell.column }, x, y)
    or is_water_near(grids, Cell { ..own, row: cell.row }, x, y)
}

// A reading blends the water near its point that's joined to the point's own cell.
pub spec fn is_blended(grids: [Grid], cell: Cell, x: Int, y: Int) -> Bool {
  is_water_near(grids, cell, x, y) and any own: Cell {
    is_own_cell(grids, own, x, y) and is_joined(grids, own, cell, x, y)
  }
}

// The reading is water, dry or uncovered as the cell that owns its point is.
pub spec fn is_like_its_cell(reading: Pixel, grids: [Grid], x: Int, y: Int) -> Bool {
  if reading is :uncovered {
    return every grid in grids { not covers(grid.layout, x, y) }
  }

  any cell: Cell {
    is_own_cell(grids, cell, x, y) and (water_in(grids, cell) is none) == (reading is :dry)
  }
}

// The height is no lower than one of the cells that are blended, and no higher than another.
pub spec fn is_among_blended(height: F32, grids: [Grid], x: Int, y: Int) -> Bool {
  (any cell: Cell {
    is_blended(grids, cell, x, y) and water_in(grids, cell) is some(low) and low <= height
  })
    and any cell: Cell {
      is_blended(grids, cell, x, y) and water_in(grids, cell) is some(high) and height <= high
    }
}
