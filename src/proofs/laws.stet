// Why the formula for an average keeps the laws. Each goes by induction over its sums.

part of scene

spec fn columns_under(grids: [Grid], tile: Tile, place: Place) -> Run {
  require tile.grid < grids.size

  run_under(grids[tile.grid].x, tile.x, place.axes.x, place.column)
}

spec fn rows_under(grids: [Grid], tile: Tile, place: Place) -> Run {
  require tile.grid < grids.size

  run_under(grids[tile.grid].y, tile.y, place.axes.y, place.row)
}

// The formula only reads cells that lie under the pixel.
spec fn reads_only_under(scene: Scene, tile: Tile, place: Place) -> Bool {
  if tile.grid >= scene.grids.size { return false }
  (columns, rows) = (columns_under(scene.grids, tile, place), rows_under(scene.grids, tile, place))
  0 <= columns.first <= columns.last <= Int.max_value()
    and 0 <= rows.first <= rows.last <= Int.max_value()
    and every column in columns.first..columns.last + 1 {
      every row in rows.first..rows.last + 1 {
        is_under_any(scene.grids, scene.tiles, Cell { grid: tile.grid, column, row }, place)
      }
    }
}

proof fn shown_tile(scene: Scene, tile: Tile, place: Place) {
  require scene.tiles.has(tile), is_shown(tile, place)
  claim reads_only_under(scene, tile, place)

  prove owns(scene.grids, tile.grid, tile.x.start, tile.y.start)
  prove owns(scene.grids, tile.grid, tile.x.end - 1, tile.y.end - 1)

  grid = scene.grids[tile.grid]
  run_is_inside(grid.x, grid.layout.columns, tile.x, place.axes.x, place.column)
  run_is_inside(grid.y, grid.layout.rows, tile.y, place.axes.y, place.row)
  (columns, rows) = (columns_under(scene.grids, tile, place), rows_under(scene.grids, tile, place))
  prove every column in columns.first..columns.last + 1 {
    every row in rows.first..rows.last + 1 {
      is_under(scene.grids, tile, Cell { grid: tile.grid, column, row }, place)
    }
  } by {
    cell_in_run(grid.x, tile.x, place.axes.x, place.column, column)
    cell_in_run(grid.y, tile.y, place.axes.y, place.row, row)
  }
}

spec fn is_dry(grid: Grid, columns: Run, rows: Run) -> Bool {
  columns.first <= columns.last and every column in columns.first..columns.last + 1 {
    every row in rows.first..rows.last + 1 { grid.water_at(column, row) is none }
  }
}

proof fn dry_tile(grid: Grid, columns: Run, rows: Run) {
  require is_dry(grid, columns, rows), rows.first <= rows.last
  require columns.head >= 0, columns.whole >= 0, columns.tail >= 0
  claim tile_sum(:area, grid, columns, rows) == 0.0

  prove every column in columns.first..columns.last + 1 {
    column_sum(:area, grid, column, rows, rows.last + 1) == 0.0
  } by {
    prove every end in rows.first..rows.last + 2 {
      column_sum(:area, grid, column, rows, end) == 0.0
    }
  }

  prove every end in columns.first..columns.last + 1 {
    columns_sum(:area, grid, columns.first + 1, end, rows) == 0.0
  }

  zero_times(columns.head, column_sum(:area, grid, columns.first, rows, rows.last + 1))
  zero_times(columns.whole, columns_sum(:area, grid, columns.first + 1, columns.last, rows))
  zero_times(columns.tail, column_sum(:area, grid, columns.last, rows, rows.last + 1))
}

proof fn zero_times(ticks: Int, sum: F64) {
  require ticks >= 0, sum == 0.0
  claim mean.weight(ticks) * sum == 0.0
}

proof fn no_area(grids: [Grid], tiles: [Tile], place: Place) {
  require every tile in tiles {
    if is_shown(tile, place) {
      tile.grid < grids.size
        and tile_sum(
          :area,
          grids[tile.grid],
          columns_under(grids, tile, place),
          rows_under(grids, tile, place),
        ) == 0.0
    }
  }

  claim total(:area, grids, tiles, place) == 0.0

  if tiles.size > 0 { no_area(grids, tiles[..tiles.size - 1], place) }
}

proof fn dry_mean(scene: Scene, place: Place) {
  require every cell: Cell {
    if is_under_any(scene.grids, scene.tiles, cell, place) { water_in(scene.grids, cell) is none }
  }

  claim identical(
    mean_of(scene.grids, scene.tiles, place),
    if any cell: Cell { is_under_any(scene.grids, scene.tiles, cell, place) } {
      dry_mark
    } else {
      uncovered_mark
    },
  )

  prove every tile in scene.tiles {
    if is_shown(tile, place) {
      tile.grid < scene.grids.size
        and tile_sum(
          :area,
          scene.grids[tile.grid],
          columns_under(scene.grids, tile, place),
          rows_under(scene.grids, tile, place),
        ) == 0.0
        and any cell: Cell { is_under_any(scene.grids, scene.tiles, cell, place) }
    }
  } by {
    shown_tile(scene, tile, place)
    (columns, rows) =
      (columns_under(scene.grids, tile, place), rows_under(scene.grids, tile, place))
    prove every column in columns.first..columns.last + 1 {
      every row in rows.first..rows.last + 1 {
        water_in(scene.grids, Cell { grid: tile.grid, column, row }) is none
      }
    }

    cell_in_run(scene.grids[tile.grid].x, tile.x, place.axes.x, place.column, columns.first)
    cell_in_run(scene.grids[tile.grid].x, tile.x, place.axes.x, place.column, columns.last)
    dry_tile(scene.grids[tile.grid], columns, rows)
  }

  no_area(scene.grids, scene.tiles, place)
}

proof fn same_tile(measure: Measure, a: Grid, b: Grid, columns: Run, rows: Run) {
  require columns.first <= columns.last, rows.first <= rows.last
  require every column in columns.first..columns.last + 1 {
    every row in rows.first..rows.last + 1 {
      identical(a.water_at(column, row), b.water_at(column, row))
    }
  }

  claim identical(tile_sum(measure, a, columns, rows), tile_sum(measure, b, columns, rows))

  prove every column in columns.first..columns.last + 1 {
    identical(
      column_sum(measure, a, column, rows, rows.last + 1),
      column_sum(measure, b, column, rows, rows.last + 1),
    )
  } by {
    prove every end in rows.first..rows.last + 2 {
      identical(
        column_sum(measure, a, column, rows, end),
        column_sum(measure, b, column, rows, end),
      )
    }
  }
}

proof fn same_total(measure: Measure, a: Scene, b: Scene, place: Place, done: Int) {
  require 0 <= done <= a.tiles.size, a.grids.size == b.grids.size
  require every i, grid in a.grids { grid.x == b.grids[i].x and grid.y == b.grids[i].y }
  require every cell: Cell {
    if is_under_any(a.grids, a.tiles, cell, place) {
      identical(water_in(a.grids, cell), water_in(b.grids, cell))
    }
  }

  claim identical(
    total(measure, a.grids, a.tiles[..done], place),
    total(measure, b.grids, a.tiles[..done], place),
  )
  decreases done

  if done > 0 {
    same_total(measure, a, b, place, done - 1)
    tile = a.tiles[done - 1]
    if is_shown(tile, place) {
      shown_tile(a, tile, place)
      (columns, rows) = (columns_under(a.grids, tile, place), rows_under(a.grids, tile, place))

      same_tile(measure, a.grids[tile.grid], b.grids[tile.grid], columns, rows)
    }
  }
}

proof fn same_mean(a: Scene, b: Scene, place: Place) {
  require a.tiles == b.tiles
  require a.grids.size == b.grids.size,
    every i, grid in a.grids { grid.layout == b.grids[i].layout }
  require every cell: Cell {
    if is_under_any(a.grids, a.tiles, cell, place) {
      identical(water_in(a.grids, cell), water_in(b.grids, cell))
    }
  }

  claim identical(mean_of(a.grids, a.tiles, place), mean_of(b.grids, b.tiles, place))

  same_total(:area, a, b, place, a.tiles.size)
  same_total(:volume, a, b, place, a.tiles.size)
}
