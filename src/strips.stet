// Cuts a picture into strips of rows, which can be painted independently.

part proofs/strips

import ./grid { Grid }
import ./proofs/under { Place, is_under }
import ./rules { Cell }
import ./span { Span }
import ./stepping { Walk, cells_in_walk, reaches_have_cells }
import ./tiles { Tile }
import ./viewport { Axes, PixelAxis }

// A strip's rows share the walk across each tile, and are few enough to stay in the cache.
pub const rows_per_strip = 16

// Some rows of a picture, and the tiles that show in them.
pub type Strip {
  pub readonly axes: Axes,
  pub readonly rows: Span,
  pub readonly tiles: List<Tile> = [],
}

pub fn cut(axes: Axes, tiles: [Tile]) -> List<Strip> {
  claim are_cut(result, axes, tiles)

  var strips = List.filled_by(axes.y.count.ceil_div(rows_per_strip), i => {
    Strip {
      axes,
      rows: Span { start: i * rows_per_strip, end: min((i + 1) * rows_per_strip, axes.y.count) },
    }
  })

  for done, tile in tiles {
    invariant are_cut(strips, axes, tiles[..done])

    columns = axes.x.pixels_over(tile.x)
    if columns.is_empty() { continue }
    rows = axes.y.pixels_over(tile.y)
    for i in rows.start / rows_per_strip..rows.end.ceil_div(rows_per_strip) {
      strips[i].tiles.push(tile)
    }

    prove every i, strip in strips {
      shows_in(tile, axes, strip.rows)
        == (rows.start / rows_per_strip <= i < rows.end.ceil_div(rows_per_strip))
    } by {
      shows_in_rows(tile, axes, strip.rows, columns, rows)
    }
  }

  strips
}

// Returns one of the strip's rows, as a strip of its own.
pub fn Strip.row(self, row: Int) -> Strip {
  require 0 <= row < @axes.y.count
  proved require @rows.has(row)
  proved require every tile in @tiles { shows_in(tile, @axes, @rows) }
  claim result.rows == Span { start: row, end: row + 1 } and result.is_cut_from(@axes, @tiles)

  rows = Span { start: row, end: row + 1 }
  ground = @axes.y.ground_under(rows)
  prove every tile in @tiles {
    tile.y.overlap(ground).is_empty() != shows_in(tile, @axes, rows)
  } by {
    meets_row(@axes.y, row, tile.y)
  }

  Strip { axes: @axes, rows, tiles: @tiles.filter(tile => not tile.y.overlap(ground).is_empty()) }
}

// The strips go through all of the picture's rows in order, and each has the tiles that show in it.
pub spec fn are_cut(strips: [Strip], axes: Axes, tiles: [Tile]) -> Bool {
  strips.size == axes.y.count.ceil_div(rows_per_strip) and every i, strip in strips {
    strip.rows.start == i * rows_per_strip
      and strip.rows.end == min((i + 1) * rows_per_strip, axes.y.count)
      and strip.is_cut_from(axes, tiles)
  }
}

pub spec fn Strip.is_cut_from(self, axes: Axes, tiles: [Tile]) -> Bool {
  @axes == axes and @tiles == tiles.filter(tile => shows_in(tile, axes, @rows))
}

// Some pixel in these rows shows some of the tile.
pub spec fn shows_in(tile: Tile, axes: Axes, rows: Span) -> Bool {
  opaque
  (any column in 0..axes.x.count { axes.x.ticks_between(column, tile.x.start, tile.x.end) > 0 })
    and any row in rows.start..rows.end { axes.y.ticks_between(row, tile.y.start, tile.y.end) > 0 }
}

// The part of one tile that shows in a strip. It has at least one pixel, and its first row is row
// `top` of the strip.
pub data Patch { grid: read Grid, across: read Walk, down: read Walk, top: Int, stride: Int }

pub fn Strip.each_patch(self, grids: [Grid], visit: fn(Patch)) {
  stride = @axes.x.count
  var across = Walk.new(), down = Walk.new()

  for tile in @tiles {
    grid = grids[tile.grid]
    across.step(grid.x, tile.x, @axes.x, Span { start: 0, end: stride })
    down.step(grid.y, tile.y, @axes.y, @rows)
    visit(Patch { grid, across, down, top: down.first_pixel - @rows.start, stride })
  }
}

// Returns the grid's columns that show in the patch.
pub fn Patch.columns(self) -> Span {
  reaches = @across.reaches
  Span { start: reaches[0].first, end: reaches[reaches.size - 1].last + 1 }
}

// Returns where one of the patch's rows is among the strip's pixels.
pub fn Patch.pixels_in_row(self, row: Int) -> Span {
  claim result.end - result.start == @across.reaches.size
  claim every at: Int {
    if @fits() and at >= 0 {
      result.has(at) == (@row_of(at) == row and 0 <= @column_of(at) < @across.reaches.size)
    }
  }

  claim every at in result.start..result.end {
    if @fits() and at >= 0 { @column_of(at) == at - result.start }
  }

  start = (@top + row) * @stride + @across.first_pixel
  Span { start, end: start + @across.reaches.size }
}

// Whether a row of the patch shows just what the one before it did, as when cells are enlarged.
pub fn Patch.repeats_row(self, row: Int) -> Bool {
  row > 0 and @down.reaches[row] == @down.reaches[row - 1]
}
