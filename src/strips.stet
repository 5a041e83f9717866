// Cuts a picture into strips of rows, which can be painted independently.

part proofs/strips

import ./grid { Grid }
import ./proofs/under { Place, is_under }
import ./rules { Cell }
import ./span { Span }
import ./stepping { Walk, cells_in_walk, reaches_have_cells }
import ./tiles { Tile }
import ./viewport { Frame, PixelAxis }

// A strip's rows share the walk across each tile, and are few enough to stay in the cache.
pub const rows_per_strip = 16

// Some rows of a picture, and the tiles that show in them.
pub type Strip {
  pub readonly frame: Frame,
  pub readonly rows: Span,
  pub readonly tiles: List<Tile> = [],
}

pub fn cut(frame: Frame, tiles: [Tile]) -> List<Strip> {
  claim are_cut(result, frame, tiles)

  var strips = List.filled_by(frame.y.count.ceil_div(rows_per_strip), i => {
    Strip {
      frame,
      rows: Span { start: i * rows_per_strip, end: min((i + 1) * rows_per_strip, frame.y.count) },
    }
  })

  for done, tile in tiles {
    invariant are_cut(strips, frame, tiles[..done])

    columns = frame.x.pixels_over(tile.x)
    if columns.is_empty() { continue }
    rows = frame.y.pixels_over(tile.y)
    for i in rows.start / rows_per_strip..rows.end.ceil_div(rows_per_strip) {
      strips[i].tiles.push(tile)
    }

    prove every i, strip in strips {
      shows_in(tile, frame, strip.rows)
        == (rows.start / rows_per_strip <= i < rows.end.ceil_div(rows_per_strip))
    } by {
      shows_in_rows(tile, frame, strip.rows, columns, rows)
    }
  }

  strips
}

// Returns one of the strip's rows, as a strip of its own.
pub fn Strip.row(self, row: Int) -> Strip {
  require 0 <= row < @frame.y.count
  proved require @rows.has(row)
  proved require every tile in @tiles { shows_in(tile, @frame, @rows) }
  claim result.rows == Span { start: row, end: row + 1 } and result.is_cut_from(@frame, @tiles)

  rows = Span { start: row, end: row + 1 }
  ground = @frame.y.ground_under(rows)
  prove every tile in @tiles {
    tile.y.overlap(ground).is_empty() != shows_in(tile, @frame, rows)
  } by {
    meets_row(@frame.y, row, tile.y)
  }

  Strip { frame: @frame, rows, tiles: @tiles.filter(tile => not tile.y.overlap(ground).is_empty()) }
}

// The strips go through all of the frame's rows in order, and each has the tiles that show in it.
pub spec fn are_cut(strips: [Strip], frame: Frame, tiles: [Tile]) -> Bool {
  strips.size == frame.y.count.ceil_div(rows_per_strip) and every i, strip in strips {
    strip.rows.start == i * rows_per_strip
      and strip.rows.end == min((i + 1) * rows_per_strip, frame.y.count)
      and strip.is_cut_from(frame, tiles)
  }
}

pub spec fn Strip.is_cut_from(self, frame: Frame, tiles: [Tile]) -> Bool {
  @frame == frame and @tiles == tiles.filter(tile => shows_in(tile, frame, @rows))
}

// Some pixel in these rows shows some of the tile.
pub spec fn shows_in(tile: Tile, frame: Frame, rows: Span) -> Bool {
  opaque
  (any column in 0..frame.x.count { frame.x.ticks_between(column, tile.x.start, tile.x.end) > 0 })
    and any row in rows.start..rows.end { frame.y.ticks_between(row, tile.y.start, tile.y.end) > 0 }
}

// The part of one tile that shows in a strip. It has at least one pixel, and its first row is row
// `top` of the strip.
pub data Patch { grid: read Grid, across: read Walk, down: read Walk, top: Int, stride: Int }

pub fn Strip.each_patch(self, grids: [Grid], visit: fn(Patch)) {
  stride = @frame.x.count
  var across = Walk.new(), down = Walk.new()

  for tile in @tiles {
    grid = grids[tile.grid]
    across.step(grid.x, tile.x, @frame.x, Span { start: 0, end: stride })
    down.step(grid.y, tile.y, @frame.y, @rows)
    visit(Patch { grid, across, down, top: down.first_pixel - @rows.start, stride })
  }
}

// Returns the grid's columns that show in the patch.
pub fn Patch.columns(self) -> Span {
  reaches = @across.reaches
  Span { start: reaches[0].first, end: reaches[reaches.size - 1].last + 1 }
}

// Returns where one of the patch's rows is among the strip's pixels.
pub fn Patch.pixels_in_row(self, row: Int) -> Span {
  claim result.end - result.start == @across.reaches.size
  claim every at: Int {
    if @fits() and at >= 0 {
      result.has(at) == (@row_of(at) == row and 0 <= @column_of(at) < @across.reaches.size)
    }
  }

  claim every at in result.start..result.end {
    if @fits() and at >= 0 { @column_of(at) == at - result.start }
  }

  start = (@top + row) * @stride + @across.first_pixel
  Span { start, end: start + @across.reaches.size }
}

// Whether a row of the patch shows just what the one before it did, as when cells are enlarged.
pub fn Patch.repeats_row(self, row: Int) -> Bool {
  row > 0 and @down.reaches[row] == @down.reaches[row - 1]
}
