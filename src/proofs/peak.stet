// What's true partway through painting peaks.

part of peak

spec fn is_greatest(peak: F32, heights: [F32], start: Int, end: Int) -> Bool {
  0 <= start
    and end <= heights.size
    and (every i in start..end { peak >= heights[i] })
    and any i in start..end { identical(peak, heights[i]) }
}

spec fn is_column_peak(
  peak: F32,
  direction: Direction,
  grid: Grid,
  column: Int,
  start: Int,
  end: Int,
) -> Bool {
  (every row in start..end { peak >= direction.turn(grid.stored(column, row)) })
    and any row in start..end { identical(peak, direction.turn(grid.stored(column, row))) }
}

spec fn bounds(peak: F32, direction: Direction, grid: Grid, columns: Reach, rows: Reach) -> Bool {
  every column in columns.first..columns.last + 1 {
    every row in rows.first..rows.last + 1 { peak >= direction.turn(grid.stored(column, row)) }
  }
}

spec fn is_among(peak: F32, direction: Direction, grid: Grid, columns: Reach, rows: Reach) -> Bool {
  any column in columns.first..columns.last + 1 {
    any row in rows.first..rows.last + 1 {
      identical(peak, direction.turn(grid.stored(column, row)))
    }
  }
}

spec fn are_peaks(peaks: [F32], direction: Direction, patch: Patch, rows: Reach) -> Bool {
  peaks.size == patch.across.reaches.size and every i, columns in patch.across.reaches {
    bounds(peaks[i], direction, patch.grid, columns, rows)
      and is_among(peaks[i], direction, patch.grid, columns, rows)
  }
}

// What a pixel holds once the first `done` rows of a patch have been painted over it.
spec fn is_painted(
  pixel: F32,
  before: F32,
  direction: Direction,
  patch: Patch,
  at: Int,
  done: Int,
) -> Bool {
  (column, row) = (patch.column_of(at), patch.row_of(at))
  if 0 <= column < patch.across.reaches.size and 0 <= row < min(done, patch.down.reaches.size) {
    (columns, rows) = (patch.across.reaches[column], patch.down.reaches[row])
    (before.is_nan() or pixel >= before)
      and bounds(pixel, direction, patch.grid, columns, rows)
      and (identical(pixel, before) or is_among(pixel, direction, patch.grid, columns, rows))
  } else {
    identical(pixel, before)
  }
}

proof fn one_more_tile(
  pixel: F32,
  before: F32,
  direction: Direction,
  patch: Patch,
  strip: Strip,
  grids: [Grid],
  done: Int,
  at: Int,
) {
  require 0 <= done < strip.tiles.size, patch.is_of(strip, grids, strip.tiles[done])
  require 0 <= at < (strip.rows.end - strip.rows.start) * strip.axes.x.count
  require is_turned_peak(before, direction, grids, strip.tiles[..done], strip.place_of(at))
  require is_painted(pixel, before, direction, patch, at, patch.down.reaches.size)
  claim is_turned_peak(pixel, direction, grids, strip.tiles[..done + 1], strip.place_of(at))

  (tile, place) = (strip.tiles[done], strip.place_of(at))
  cells_in_patch(patch, strip, grids, tile, at)

  if patch.has(at) {
    (columns, rows) =
      (patch.across.reaches[patch.column_of(at)], patch.down.reaches[patch.row_of(at)])
    prove every column in columns.first..columns.last + 1 {
      every row in rows.first..rows.last + 1 {
        cell = Cell { grid: tile.grid, column, row }
        is_under_any(grids, strip.tiles[..done + 1], cell, place)
          and identical(stored_in(grids, cell), patch.grid.stored(column, row))
      }
    }
  }
}
