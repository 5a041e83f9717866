// Says which cells produced a pixel.

part of scene

// A cell that owns some of the ground under a pixel.
pub data Source {
  grid: Size,
  column: Int,
  row: Int,
  height: F32?,  // This is none if the cell is dry.
  share: F64,    // The fraction of the pixel's area that the cell owns.
}

// Lists each cell under a pixel once, wet or dry, in order of grid, then row, then column.
pub fn Scene.sources(self, view: Viewport, column: Int, row: Int) -> List<Source>
    fails ViewportError {
  var pieces = pieces_under(self, Frame.new(view), column, row)
  pieces.sort_by(piece => piece.cell())

  // A finer grid that covers part of a cell can leave the rest of it in several tiles.
  var sources = List<Source>()
  for piece in pieces {
    if edit sources.last() is some(last) and last.cell() == piece.cell() {
      last.share += piece.share
    } else {
      sources.push(piece)
    }
  }

  sources
}

fn Source.cell(self) -> (Size, Int, Int) { (@grid, @row, @column) }

fn pieces_under(scene: Scene, frame: Frame, pixel_column: Int, pixel_row: Int) -> List<Source> {
  require 0 <= pixel_column < frame.x.count, 0 <= pixel_row < frame.y.count

  pixel_area = F64(frame.x.pixel_ticks()) * F64(frame.y.pixel_ticks())
  var pieces = List<Source>(), across = Walk.new(), down = Walk.new()

  for tile in scene.tiles {
    grid = scene.grids[tile.grid]
    across.step(grid.x, tile.x, frame.x, Span { start: pixel_column, end: pixel_column + 1 })
    columns = across.reaches.first() else continue
    down.step(grid.y, tile.y, frame.y, Span { start: pixel_row, end: pixel_row + 1 })
    rows = down.reaches.first() else continue

    for row in rows.first..=rows.last {
      row_ticks = F64(rows.ticks_of(row, down.cell_ticks))
      for column in columns.first..=columns.last {
        share = row_ticks * F64(columns.ticks_of(column, across.cell_ticks)) / pixel_area
        height = grid.height_at(column, row)
        pieces.push(Source { grid: tile.grid, column, row, height, share })
      }
    }
  }

  pieces
}
