// Says which cells produced a pixel.

part of scene

// A cell that owns some of the ground under a pixel.
pub data Source {
  grid: Size,
  column: Int,
  row: Int,
  height: F32?,  // This is none if the cell is dry.
  share: F64,    // The fraction of the pixel's area that the cell owns.
}

// Some of a cell's ground under a pixel. Its area is in whole ticks, so pieces add up exactly.
data Piece { cell: Cell, area: i128 }

// Lists each cell under a pixel once, wet or dry, in order of grid, then row, then column.
pub fn Scene.sources(self, view: Viewport, column: Int, row: Int) -> List<Source>
    fails ViewportError {
  spec spot = Spot { view, column, row }
  claim succeeds == is_valid(view)

  // Each cell that's listed contributes to the pixel, and has its own height.
  claim if succeeds {
    every source in result {
      contributes(@grids, cell_of(source), spot)
        and identical(source.height, water_in(@grids, cell_of(source)))
    }
  }

  // Each cell that contributes is listed, and only once.
  claim if succeeds {
    every cell: Cell {
      if contributes(@grids, cell, spot) { lists(result, cell) }
    }
  }

  claim if succeeds { are_in_cell_order(result) }

  axes = Axes.new(view)
  pieces = pieces_under(self, axes, column, row)
  spec place = Place { axes, column, row }
  prove every cell: Cell {
    is_under_any(@grids, @tiles, cell, place) == contributes(@grids, cell, spot)
  } by {
    under_is_contributing(@grids, @tiles, cell, place, spot)
  }

  pixel_area = i128(axes.x.pixel_ticks()) * axes.y.pixel_ticks()
  merged(pieces).map(piece => piece.source(@grids, pixel_area))
}

// A finer grid that covers part of a cell can leave the rest of it in several tiles.
fn merged(take pieces: List<Piece>) -> List<Piece> {
  claim every whole in result { include(old pieces, whole.cell) }
  claim every piece in old pieces { include(result, piece.cell) }
  claim every i in 1..result.size { comes_before(result[i - 1].cell, result[i].cell) }

  pieces.sort_by(piece => (piece.cell.grid, piece.cell.row, piece.cell.column))

  var wholes = List<Piece>()
  for done, piece in pieces {
    invariant every i in 0..done { include(wholes, pieces[i].cell) }
    invariant if wholes.last() is some(last) { done > 0 and last.cell == pieces[done - 1].cell }

    if edit wholes.last() is some(last) and last.cell == piece.cell {
      last.area += piece.area
    } else {
      wholes.push(piece)
    }
  }

  wholes
}

fn Piece.source(self, grids: [Grid], pixel_area: i128) -> Source {
  Cell { grid, column, row } = @cell
  height = grids[grid].height_at(column, row)
  Source { grid, column, row, height, share: F64(@area) / F64(pixel_area) }
}

fn pieces_under(scene: Scene, axes: Axes, pixel_column: Int, pixel_row: Int) -> List<Piece> {
  require 0 <= pixel_column < axes.x.count, 0 <= pixel_row < axes.y.count
  spec place = Place { axes, column: pixel_column, row: pixel_row }
  claim every piece in result { is_under_any(scene.grids, scene.tiles, piece.cell, place) }
  claim every cell: Cell {
    if is_under_any(scene.grids, scene.tiles, cell, place) { include(result, cell) }
  }

  var pieces = List<Piece>(), across = Walk.new(), down = Walk.new()
  just_column = Span { start: pixel_column, end: pixel_column + 1 }
  just_row = Span { start: pixel_row, end: pixel_row + 1 }

  for tile in scene.tiles {
    grid = scene.grids[tile.grid]
    across.step(grid.x, tile.x, axes.x, just_column)
    proof cells_in_walk(across, grid.x, tile.x, axes.x, just_column, pixel_column)
    columns = across.reaches.first() else continue
    down.step(grid.y, tile.y, axes.y, just_row)
    proof cells_in_walk(down, grid.y, tile.y, axes.y, just_row, pixel_row)
    rows = down.reaches.first() else continue
    prove across.first_pixel == pixel_column and down.first_pixel == pixel_row

    spec before = pieces
    for row in rows.first..rows.last + 1 {
      row_ticks = i128(rows.ticks_of(row, down.cell_ticks))
      for column in columns.first..columns.last + 1 {
        invariant every cell: Cell {
          if include(before, cell)
              or (is_under(scene.grids, tile, cell, place)
                and (cell.row, cell.column) < (row, column)) {
            include(pieces, cell)
          }
        }

        area = row_ticks * columns.ticks_of(column, across.cell_ticks)
        pieces.push(Piece { cell: Cell { grid: tile.grid, column, row }, area })
      }
    }
  }

  pieces
}

spec fn cell_of(source: Source) -> Cell {
  Cell { grid: source.grid, column: source.column, row: source.row }
}

spec fn lists(sources: [Source], cell: Cell) -> Bool {
  any source in sources { cell_of(source) == cell }
}

spec fn include(pieces: [Piece], cell: Cell) -> Bool {
  any piece in pieces { piece.cell == cell }
}

spec fn comes_before(a: Cell, b: Cell) -> Bool {
  (a.grid, a.row, a.column) < (b.grid, b.row, b.column)
}

spec fn are_in_cell_order(sources: [Source]) -> Bool {
  every i in 1..sources.size { comes_before(cell_of(sources[i - 1]), cell_of(sources[i])) }
}
