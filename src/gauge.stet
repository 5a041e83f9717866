// Reads the water at one point, by blending the cells around it.

part of scene

// Returns the bilinear blend of the four cells whose centers surround a point, in the grid that
// owns it. A neighbor that's dry, or that finer grids hide completely, is left out, and the other
// cells' weights are scaled up.
pub fn Scene.reading_at(self, x: Int, y: Int) -> Pixel {
  owner = @tiles.first_where(tile => tile.x.has(x) and tile.y.has(y)) else return :uncovered
  grid = @grids[owner.grid]
  columns = terms_around(grid.x, grid.layout.columns, x)
  rows = terms_around(grid.y, grid.layout.rows, y)
  own_height = grid.height_at(columns[0].cell, rows[0].cell) else return :dry

  var sum = 0.0, weights = 0.0, lowest = own_height, highest = own_height
  for row in rows {
    for column in columns {
      height = grid.height_at(column.cell, row.cell) else continue
      (x_span, y_span) = (grid.x.span_of(column.cell), grid.y.span_of(row.cell))
      if not owns_any_of(@tiles, owner, x_span, y_span) { continue }

      weight = column.weight * row.weight
      sum += F64(height) * weight
      weights += weight
      (lowest, highest) = (min(lowest, height), max(highest, height))
    }
  }

  // A reading has to stay among its heights, however the sums round.
  :water(F32(sum / weights).clamp(lowest, highest))
}

// Returns whether a tile's grid owns any of a rectangle. That tile is tried first, since it usually
// has some of a nearby one, and then the others needn't be searched.
fn owns_any_of(tiles: [Tile], near: Tile, x: Span, y: Span) -> Bool {
  near.meets(x, y) or tiles.any(tile => tile.grid == near.grid and tile.meets(x, y))
}

// A column or a row of cells, and its weight in a blend.
data Term { cell: Int, weight: F64 }

// Along one axis, returns the cell that a point is in, and then the one whose center is on the
// point's other side. At a center, or beyond the outermost one, both are the point's own cell.
fn terms_around(cells: CellAxis, count: Int, point: Int) -> [Term; 2] {
  own = (point - cells.ground.start) / cells.cell_size
  offset = (point - cells.ground.start) % cells.cell_size

  // A center can fall on a half unit, so this is in halves. Doubling `offset` could overflow.
  past_center = offset - (cells.cell_size - offset)
  next = own + past_center.sign()
  weight = F64(past_center.abs()) / (2.0 * F64(cells.cell_size))
  [
    Term { cell: own, weight: 1.0 - weight },
    Term { cell: if 0 <= next < count { next } else { own }, weight },
  ]
}
