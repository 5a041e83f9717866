// The cells under a pixel as the painters find them, a tile at a time, and why those are just the
// ones that contribute to it.

import ../grid { CellAxis, Grid, dry_mark }
import ../rules { Cell, Spot, contributes, covers, is_in, overlaps, owns, shows }
import ../span { Span }
import ../stepping { ticks_under }
import ../tiles { Tile, have }
import ../viewport { Axes, PixelAxis }

// One pixel, by its column and row on a viewport's axes.
pub spec data Place { axes: Axes, column: Int, row: Int }

pub spec fn is_under(grids: [Grid], tile: Tile, cell: Cell, place: Place) -> Bool {
  cell.grid == tile.grid
    and tile.grid < grids.size
    and ticks_under(grids[tile.grid].x, tile.x, place.axes.x, place.column, cell.column) > 0
    and ticks_under(grids[tile.grid].y, tile.y, place.axes.y, place.row, cell.row) > 0
}

pub spec fn is_under_any(grids: [Grid], tiles: [Tile], cell: Cell, place: Place) -> Bool {
  any tile in tiles { is_under(grids, tile, cell, place) }
}

pub spec fn stored_in(grids: [Grid], cell: Cell) -> F32 {
  if 0 <= cell.grid < grids.size {
    grids[cell.grid].stored(cell.column, cell.row)
  } else {
    dry_mark
  }
}

pub spec fn are_tiles_of(grids: [Grid], tiles: [Tile]) -> Bool {
  (every tile in tiles {
    tile.x.start < tile.x.end
      and tile.y.start < tile.y.end
      and every x in tile.x.start..tile.x.end {
        every y in tile.y.start..tile.y.end { owns(grids, tile.grid, x, y) }
      }
  })
    and every grid in grids {
      every x: Int {
        every y: Int {
          if covers(grid.layout, x, y) { have(tiles, x, y) }
        }
      }
    }
}

pub proof fn under_is_contributing(
  grids: [Grid],
  tiles: [Tile],
  cell: Cell,
  place: Place,
  spot: Spot,
) {
  require are_tiles_of(grids, tiles), place.axes.is_of(spot.view)
  require place.column == spot.column, place.row == spot.row
  require 0 <= spot.column < spot.view.columns, 0 <= spot.row < spot.view.rows
  claim is_under_any(grids, tiles, cell, place) == contributes(grids, cell, spot)

  prove every tile in tiles {
    if is_under(grids, tile, cell, place) { contributes(grids, cell, spot) }
  } by {
    x = first_unit(grids[tile.grid].x, tile.x, place.axes.x, place.column, cell.column)
    y = first_unit(grids[tile.grid].y, tile.y, place.axes.y, place.row, cell.row)
    prove tile.holds(x, y)
  }

  prove every x: Int {
    every y: Int {
      if shows(spot, x, y)
          and owns(grids, cell.grid, x, y)
          and is_in(grids[cell.grid].layout, cell, x, y) {
        is_under_any(grids, tiles, cell, place)
      }
    }
  } by {
    prove every tile in tiles {
      if tile.holds(x, y) { is_under(grids, tile, cell, place) }
    } by {
      shared_unit_has_ticks(grids[tile.grid].x, tile.x, place.axes.x, place.column, cell.column, x)
      shared_unit_has_ticks(grids[tile.grid].y, tile.y, place.axes.y, place.row, cell.row, y)
    }
  }
}

// Along one axis, a unit of ground is owned, in the cell and under the pixel.
spec fn is_shared(
  cells: CellAxis,
  owned: Span,
  axis: PixelAxis,
  pixel: Int,
  cell: Int,
  at: Int,
) -> Bool {
  owned.start <= at < owned.end
    and cell * cells.cell_size <= at - cells.ground.start < (cell + 1) * cells.cell_size
    and overlaps(axis.ground.end - axis.ground.start, axis.count, pixel, at - axis.ground.start)
}

spec fn first_unit(cells: CellAxis, owned: Span, axis: PixelAxis, pixel: Int, cell: Int) -> Int {
  opaque

  claim if pixel >= 0 and ticks_under(cells, owned, axis, pixel, cell) > 0 {
    is_shared(cells, owned, axis, pixel, cell, result)
  }

  pixel_start = axis.ground.start + pixel * (axis.ground.end - axis.ground.start) / axis.count
  max(pixel_start, max(owned.start, cells.ground.start + cell * cells.cell_size))
}

proof fn shared_unit_has_ticks(
  cells: CellAxis,
  owned: Span,
  axis: PixelAxis,
  pixel: Int,
  cell: Int,
  at: Int,
) {
  require 0 <= pixel < axis.count, is_shared(cells, owned, axis, pixel, cell, at)
  claim ticks_under(cells, owned, axis, pixel, cell) > 0
}
