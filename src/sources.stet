// Says which cells produced a pixel.

part of scene

// A cell that owns some of the ground under a pixel.
pub data Source {
  grid: Size,
  column: Int,
  row: Int,
  height: F32?,  // This is none if the cell is dry.
  share: F64,    // The fraction of the pixel's area that the cell owns.
}

// Lists each cell under a pixel once, wet or dry, in order of grid, then row, then column.
pub fn Scene.sources(self, view: Viewport, column: Int, row: Int) -> List<Source>
    fails ViewportError {
  spec spot = Spot { view, column, row }
  claim succeeds == is_valid(view)

  // Each cell that's listed contributes to the pixel, and has its own height.
  claim if succeeds {
    every source in result {
      contributes(@grids, cell_of(source), spot)
        and identical(source.height, water_in(@grids, cell_of(source)))
    }
  }

  // Each cell that contributes is listed, and only once.
  claim if succeeds {
    every cell: Cell {
      if contributes(@grids, cell, spot) { lists(result, cell) }
    }
  }

  claim if succeeds { are_in_cell_order(result) }

  frame = Frame.new(view)
  pieces = pieces_under(self, frame, column, row)
  spec place = Place { frame, column, row }
  prove every cell: Cell {
    is_under_any(@grids, @tiles, cell, place) == contributes(@grids, cell, spot)
  } by {
    under_is_contributing(@grids, @tiles, cell, place, spot)
  }

  merged(pieces)
}

// A finer grid that covers part of a cell can leave the rest of it in several tiles.
fn merged(take pieces: List<Source>) -> List<Source> {
  claim every source in result { has_like(old pieces, source) }
  claim every piece in old pieces { lists(result, cell_of(piece)) }
  claim are_in_cell_order(result)

  pieces.sort_by(piece => piece.cell())

  var sources = List<Source>()
  for done, piece in pieces {
    invariant every i in 0..done { lists(sources, cell_of(pieces[i])) }
    invariant if sources.last() is some(last) {
      done > 0 and last.cell() == pieces[done - 1].cell()
    }

    if edit sources.last() is some(last) and last.cell() == piece.cell() {
      last.share += piece.share
    } else {
      sources.push(piece)
    }
  }

  sources
}

fn Source.cell(self) -> (Size, Int, Int) { (@grid, @row, @column) }

fn pieces_under(scene: Scene, frame: Frame, pixel_column: Int, pixel_row: Int) -> List<Source> {
  require 0 <= pixel_column < frame.x.count, 0 <= pixel_row < frame.y.count
  spec place = Place { frame, column: pixel_column, row: pixel_row }
  claim are_under(result, scene, place)
  claim every cell: Cell {
    if is_under_any(scene.grids, scene.tiles, cell, place) { lists(result, cell) }
  }

  pixel_area = F64(frame.x.pixel_ticks()) * F64(frame.y.pixel_ticks())
  var pieces = List<Source>(), across = Walk.new(), down = Walk.new()
  just_column = Span { start: pixel_column, end: pixel_column + 1 }
  just_row = Span { start: pixel_row, end: pixel_row + 1 }

  for tile in scene.tiles {
    grid = scene.grids[tile.grid]
    across.step(grid.x, tile.x, frame.x, just_column)
    proof cells_in_walk(across, grid.x, tile.x, frame.x, just_column, pixel_column)
    columns = across.reaches.first() else continue
    down.step(grid.y, tile.y, frame.y, just_row)
    proof cells_in_walk(down, grid.y, tile.y, frame.y, just_row, pixel_row)
    rows = down.reaches.first() else continue
    prove across.first_pixel == pixel_column and down.first_pixel == pixel_row

    spec before = pieces
    for row in rows.first..rows.last + 1 {
      row_ticks = F64(rows.ticks_of(row, down.cell_ticks))
      for column in columns.first..columns.last + 1 {
        invariant every cell: Cell {
          if lists(before, cell)
              or (is_under(scene.grids, tile, cell, place)
                and (cell.row, cell.column) < (row, column)) {
            lists(pieces, cell)
          }
        }

        share = row_ticks * F64(columns.ticks_of(column, across.cell_ticks)) / pixel_area
        height = grid.height_at(column, row)
        pieces.push(Source { grid: tile.grid, column, row, height, share })
      }
    }
  }

  pieces
}

spec fn cell_of(source: Source) -> Cell {
  Cell { grid: source.grid, column: source.column, row: source.row }
}

spec fn lists(sources: [Source], cell: Cell) -> Bool {
  any source in sources { cell_of(source) == cell }
}

spec fn has_like(pieces: [Source], source: Source) -> Bool {
  any piece in pieces {
    cell_of(piece) == cell_of(source) and identical(piece.height, source.height)
  }
}

spec fn are_under(pieces: [Source], scene: Scene, place: Place) -> Bool {
  every piece in pieces {
    is_under_any(scene.grids, scene.tiles, cell_of(piece), place)
      and identical(piece.height, water_in(scene.grids, cell_of(piece)))
  }
}

spec fn are_in_cell_order(sources: [Source]) -> Bool {
  every i in 1..sources.size {
    (a, b) = (sources[i - 1], sources[i])
    (a.grid, a.row, a.column) < (b.grid, b.row, b.column)
  }
}
