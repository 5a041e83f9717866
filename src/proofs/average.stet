// What's true partway through painting averages.

part of average

spec fn Sums.holds(self, i: Int, volume: F64, area: F64) -> Bool {
  0 <= i < @areas.size and identical(@volumes[i], volume) and identical(@areas[i], area)
}

spec fn are_column_sums(sums: Sums, grid: Grid, columns: Span, rows: Run, end: Int) -> Bool {
  sums.areas.size == columns.end - columns.start and every i in 0..sums.areas.size {
    sums.holds(
      i,
      column_sum(:volume, grid, columns.start + i, rows, end),
      column_sum(:area, grid, columns.start + i, rows, end),
    )
  }
}

spec fn sum_of(values: [F64], start: Int, end: Int) -> F64 {
  decreases max(end - start, 0)

  if end <= start {
    0.0
  } else {
    sum_of(values, start, end - 1) + (values.get(end - 1) else 0.0)
  }
}

spec fn weighed(values: [F64], first: Int, last: Int, run: Run) -> F64 {
  mean.weight(run.head) * (values.get(first) else 0.0)
    + mean.weight(run.whole) * sum_of(values, first + 1, last)
    + mean.weight(run.tail) * (values.get(last) else 0.0)
}

spec fn is_weighed(sums: Sums, i: Int, by_column: Sums, first_column: Int, run: Run) -> Bool {
  (first, last) = (run.first - first_column, run.last - first_column)
  0 <= first < by_column.areas.size
    and 0 <= last < by_column.areas.size
    and sums.holds(
      i,
      weighed(by_column.volumes, first, last, run),
      weighed(by_column.areas, first, last, run),
    )
}

spec fn are_tile_sums(sums: Sums, patch: Patch, rows: Reach) -> Bool {
  sums.areas.size == patch.across.reaches.size and every i, columns in patch.across.reaches {
    (across, down) = (columns.run(patch.across.cell_ticks), rows.run(patch.down.cell_ticks))
    sums.holds(
      i,
      tile_sum(:volume, patch.grid, across, down),
      tile_sum(:area, patch.grid, across, down),
    )
  }
}

proof fn sum_of_columns(
  values: [F64],
  measure: Measure,
  grid: Grid,
  first_column: Int,
  rows: Run,
  start: Int,
  end: Int,
) {
  require 0 <= start, end <= values.size
  require every i, value in values {
    identical(value, column_sum(measure, grid, first_column + i, rows, rows.last + 1))
  }

  claim identical(
    sum_of(values, start, end),
    columns_sum(measure, grid, first_column + start, first_column + end, rows),
  )
  decreases max(end - start, 0)

  if start < end {
    sum_of_columns(values, measure, grid, first_column, rows, start, end - 1)
  }
}

proof fn columns_make_tile_sums(
  by_pixel: Sums,
  by_column: Sums,
  patch: Patch,
  rows: Reach,
  columns: Span,
) {
  spec down = rows.run(patch.down.cell_ticks)

  require are_column_sums(by_column, patch.grid, columns, down, rows.last + 1)
  require by_pixel.areas.size == patch.across.reaches.size
  require every i, reach in patch.across.reaches {
    is_weighed(by_pixel, i, by_column, columns.start, reach.run(patch.across.cell_ticks))
  }

  claim are_tile_sums(by_pixel, patch, rows)

  prove every i, reach in patch.across.reaches {
    across = reach.run(patch.across.cell_ticks)
    by_pixel.holds(
      i,
      tile_sum(:volume, patch.grid, across, down),
      tile_sum(:area, patch.grid, across, down),
    )
  } by {
    (start, end) = (reach.first + 1 - columns.start, reach.last - columns.start)
    sum_of_columns(by_column.volumes, :volume, patch.grid, columns.start, down, start, end)
    sum_of_columns(by_column.areas, :area, patch.grid, columns.start, down, start, end)
  }
}

// What a pixel and its totals hold once the first `done` rows of a patch have been added to them.
spec fn is_added(
  totals: Sums,
  before: Sums,
  pixel: F32,
  pixel_before: F32,
  patch: Patch,
  at: Int,
  done: Int,
) -> Bool {
  if not 0 <= at < before.areas.size { return false }
  (volume, area) = (before.volumes[at], before.areas[at])
  if not patch.has(at) or patch.row_of(at) >= done {
    return identical(pixel, pixel_before) and totals.holds(at, volume, area)
  }

  across = patch.across.reaches[patch.column_of(at)].run(patch.across.cell_ticks)
  down = patch.down.reaches[patch.row_of(at)].run(patch.down.cell_ticks)
  identical(pixel, dry_mark)
    and totals.holds(
      at,
      volume + tile_sum(:volume, patch.grid, across, down),
      area + tile_sum(:area, patch.grid, across, down),
    )
}

// The same, once the first `done` of a strip's tiles have been added.
spec fn is_summed(
  totals: Sums,
  pixel: F32,
  first: F32,
  strip: Strip,
  grids: [Grid],
  done: Int,
  at: Int,
) -> Bool {
  if not 0 <= done <= strip.tiles.size { return false }
  (tiles, place) = (strip.tiles[..done], strip.place_of(at))
  totals.holds(at, total(:volume, grids, tiles, place), total(:area, grids, tiles, place))
    and (not identical(first, uncovered_mark) or identical(pixel, waterless(tiles, place)))
}
