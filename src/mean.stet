// One pixel's average as a formula, which the painter is proved to match bit for bit. Floats round,
// so it has to add in the painter's order. None of this is ever run.

import ./grid { Grid, dry_mark }
import ./picture { uncovered_mark }
import ./proofs/under { Place }
import ./stepping { Run, run_under }
import ./tiles { Tile }

// The two sums: of each wet cell's area, and of its height times that.
pub type Measure = area | volume

pub spec fn mean_of(grids: [Grid], tiles: [Tile], place: Place) -> F32 {
  area = total(:area, grids, tiles, place)
  if area > 0.0 { F32(total(:volume, grids, tiles, place) / area) } else { waterless(tiles, place) }
}

pub spec fn waterless(tiles: [Tile], place: Place) -> F32 {
  if any tile in tiles { is_shown(tile, place) } { dry_mark } else { uncovered_mark }
}

pub spec fn is_shown(tile: Tile, place: Place) -> Bool {
  place.axes.x.ticks_between(place.column, tile.x.start, tile.x.end) > 0
    and place.axes.y.ticks_between(place.row, tile.y.start, tile.y.end) > 0
}

// Adds up the tiles that the pixel shows.
pub spec fn total(measure: Measure, grids: [Grid], tiles: [Tile], place: Place) -> F64 {
  tile = tiles.last() else return 0.0
  before = total(measure, grids, tiles[..tiles.size - 1], place)
  if tile.grid >= grids.size or not is_shown(tile, place) { return before }

  grid = grids[tile.grid]
  columns = run_under(grid.x, tile.x, place.axes.x, place.column)
  rows = run_under(grid.y, tile.y, place.axes.y, place.row)
  before + tile_sum(measure, grid, columns, rows)
}

// Weighs each column by how much of the pixel's width it owns.
pub spec fn tile_sum(measure: Measure, grid: Grid, columns: Run, rows: Run) -> F64 {
  opaque
  weight(columns.head) * column_sum(measure, grid, columns.first, rows, rows.last + 1)
    + weight(columns.whole) * columns_sum(measure, grid, columns.first + 1, columns.last, rows)
    + weight(columns.tail) * column_sum(measure, grid, columns.last, rows, rows.last + 1)
}

pub spec fn columns_sum(measure: Measure, grid: Grid, start: Int, end: Int, rows: Run) -> F64 {
  decreases max(end - start, 0)

  if end <= start { return 0.0 }
  columns_sum(measure, grid, start, end - 1, rows)
    + column_sum(measure, grid, end - 1, rows, rows.last + 1)
}

// Adds up a column's cells before row `end`, each weighed by how much of the pixel's height it
// owns.
pub spec fn column_sum(measure: Measure, grid: Grid, column: Int, rows: Run, end: Int) -> F64 {
  decreases max(end - rows.first, 0)

  if end <= rows.first { return 0.0 }
  column_sum(measure, grid, column, rows, end - 1)
    + amount(measure, grid.water_at(column, end - 1), weight(rows.ticks_of(end - 1)))
}

// A dry cell adds nothing to either sum.
pub spec fn amount(measure: Measure, water: F32?, size: F64) -> F64 {
  height = water else return 0.0
  if measure is :area { size } else { F64(height) * size }
}

// A number of ticks always fits in 64 bits, but a formula has to cover any number.
pub spec fn weight(ticks: Int) -> F64 { F64(max(Int.min_value(), min(ticks, Int.max_value()))) }
