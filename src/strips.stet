// Cuts a picture into strips of rows, which can be painted independently.

import ./grid { Grid }
import ./span { Span }
import ./stepping { Walk }
import ./tiles { Tile }
import ./viewport { Frame }

// A strip's rows share the walk across each tile, and are few enough to stay in the cache.
pub const rows_per_strip = 16

// Some rows of a picture, and the tiles that show in them.
pub type Strip { frame: Frame, rows: Span, tiles: List<Tile> = [] }

pub fn cut(frame: Frame, tiles: [Tile]) -> List<Strip> {
  var strips = List.filled_by(frame.y.count.ceil_div(rows_per_strip), i => {
    Strip { frame, rows: Span { start: i * rows_per_strip, end: (i + 1) * rows_per_strip } }
  })

  for tile in tiles {
    if frame.x.pixels_over(tile.x).is_empty() { continue }
    rows = frame.y.pixels_over(tile.y)
    for i in rows.start / rows_per_strip..rows.end.ceil_div(rows_per_strip) {
      strips[i].tiles.push(tile)
    }
  }

  strips
}

// The part of one tile that shows in a strip. It has at least one pixel.
pub data Patch { grid: read Grid, across: read Walk, down: read Walk, corner: Int, stride: Int }

pub fn Strip.each_patch(self, grids: [Grid], visit: fn(Patch)) {
  stride = @frame.x.count
  var across = Walk.new(), down = Walk.new()

  for tile in @tiles {
    grid = grids[tile.grid]
    across.step(grid.x, tile.x, @frame.x, Span { start: 0, end: stride })
    down.step(grid.y, tile.y, @frame.y, @rows)
    corner = (down.first_pixel - @rows.start) * stride + across.first_pixel
    visit(Patch { grid, across, down, corner, stride })
  }
}

// Returns the grid's columns that show in the patch.
pub fn Patch.columns(self) -> Span {
  reaches = @across.reaches
  Span { start: reaches[0].first, end: reaches[reaches.size - 1].last + 1 }
}

// Returns where one of the patch's rows is among the strip's pixels.
pub fn Patch.pixels_in_row(self, row: Int) -> Span {
  start = @corner + row * @stride
  Span { start, end: start + @across.reaches.size }
}

// Whether a row of the patch shows just what the one before it did, as when cells are enlarged.
pub fn Patch.repeats_row(self, row: Int) -> Bool {
  row > 0 and @down.reaches[row] == @down.reaches[row - 1]
}
