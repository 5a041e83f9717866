// How strips and patches stand for tiles and pixels, for the painters' proofs.

part of strips

proof fn shows_in_rows(tile: Tile, axes: Axes, wanted: Span, columns: Span, rows: Span) {
  require 0 <= columns.start < columns.end <= axes.x.count,
    axes.x.ticks_between(columns.start, tile.x.start, tile.x.end) > 0
  require every row: Int {
    (rows.start <= row < rows.end) == (axes.y.ticks_between(row, tile.y.start, tile.y.end) > 0)
  }

  spec first = max(rows.start, wanted.start)
  claim shows_in(tile, axes, wanted) == (first < min(rows.end, wanted.end))

  prove if first < rows.end { axes.y.ticks_between(first, tile.y.start, tile.y.end) > 0 }
}

proof fn meets_row(axis: PixelAxis, row: Int, span: Span) {
  require 0 <= row < axis.count

  spec ground = axis.ground_under(Span { start: row, end: row + 1 })
  claim span.overlap(ground).is_empty() != (axis.ticks_between(row, span.start, span.end) > 0)

  size = axis.ground.end - axis.ground.start
  from = max(span.start, axis.ground.start)
  prove (from < ground.end) == ((from - axis.ground.start) * axis.count < (row + 1) * size)
}

// A row's tiles are the same, whether they're picked from its strip's or from all of them.
pub proof fn row_has_its_tiles(tiles: [Tile], axes: Axes, rows: Span, row: Span) {
  require rows.start <= row.start, row.end <= rows.end
  claim tiles.filter(tile => shows_in(tile, axes, rows)).filter(tile => shows_in(tile, axes, row))
    == tiles.filter(tile => shows_in(tile, axes, row))

  if tiles.size > 0 { row_has_its_tiles(tiles[..tiles.size - 1], axes, rows, row) }
}

// The patch is the part of this tile that shows in the strip.
pub spec fn Patch.is_of(self, strip: Strip, grids: [Grid], tile: Tile) -> Bool {
  tile.grid < grids.size
    and identical(@grid, grids[tile.grid])
    and @stride == strip.axes.x.count
    and @top == @down.first_pixel - strip.rows.start
    and @across.is_over(@grid.x, tile.x, strip.axes.x, Span { start: 0, end: @stride })
    and @down.is_over(@grid.y, tile.y, strip.axes.y, strip.rows)
}

// The patch doesn't spill over either side of the picture.
pub spec fn Patch.fits(self) -> Bool {
  @stride > 0
    and (@across.reaches.is_empty()
      or (0 <= @across.first_pixel and @across.first_pixel + @across.reaches.size <= @stride))
}

// Where one of the strip's pixels is in the patch. It may be outside it.
pub spec fn Patch.row_of(self, at: Int) -> Int { at.floor_div(max(@stride, 1)) - @top }

pub spec fn Patch.column_of(self, at: Int) -> Int {
  at.floor_mod(max(@stride, 1)) - @across.first_pixel
}

pub spec fn Patch.has(self, at: Int) -> Bool {
  0 <= @column_of(at) < @across.reaches.size and 0 <= @row_of(at) < @down.reaches.size
}

pub spec fn Patch.reaches(self, at: Int, cell: Cell) -> Bool {
  @across.has_cell(@column_of(at), cell.column) and @down.has_cell(@row_of(at), cell.row)
}

// Where one of the strip's pixels is in the picture.
pub spec fn Strip.place_of(self, at: Int) -> Place {
  Place {
    axes: @axes,
    column: at.floor_mod(@axes.x.count),
    row: @rows.start + at.floor_div(@axes.x.count),
  }
}

pub proof fn patch_is_sound(patch: Patch, strip: Strip, grids: [Grid], tile: Tile) {
  require patch.is_of(strip, grids, tile)
  claim patch.fits()
  claim every reach in patch.across.reaches { reach.first <= reach.last }
  claim every reach in patch.down.reaches { reach.first <= reach.last }

  reaches_have_cells(patch.across, patch.grid.x, tile.x, strip.axes.x, Span {
    start: 0,
    end: patch.stride,
  })

  reaches_have_cells(patch.down, patch.grid.y, tile.y, strip.axes.y, strip.rows)
}

// A tile's cells under a pixel are just those that the patch's two reaches have.
pub proof fn cells_in_patch(patch: Patch, strip: Strip, grids: [Grid], tile: Tile, at: Int) {
  require patch.is_of(strip, grids, tile)
  require 0 <= at < (strip.rows.end - strip.rows.start) * strip.axes.x.count
  claim every cell: Cell {
    is_under(grids, tile, cell, strip.place_of(at))
      == (cell.grid == tile.grid and patch.reaches(at, cell))
  }

  place = strip.place_of(at)
  cells_in_walk(
    patch.across,
    patch.grid.x,
    tile.x,
    strip.axes.x,
    Span { start: 0, end: patch.stride },
    place.column,
  )
  cells_in_walk(patch.down, patch.grid.y, tile.y, strip.axes.y, strip.rows, place.row)
}
