// Reads the water at one point, by blending the cells around it.

part of scene

// Returns the bilinear blend of the four cells whose centers surround a point, in the grid that
// owns it. A neighbor that's dry, or that finer grids hide completely, is left out, and the other
// cells' weights are scaled up. If both of those beside the point's own cell are left out, so is
// the one that's diagonally opposite.
pub fn Scene.reading_at(self, x: Int, y: Int) -> Pixel {
  claim is_like_its_cell(result, @grids, x, y)
  claim if result is :water(height) { is_among_blended(height, @grids, x, y) }

  // No point is refused, and no number overflows.
  claim never panics

  owner = @tiles.first_where(tile => tile.x.has(x) and tile.y.has(y)) else return :uncovered
  prove owns(@grids, owner.grid, x, y)
  grid = @grids[owner.grid]
  columns = terms_around(grid.x, grid.layout.columns, x)
  rows = terms_around(grid.y, grid.layout.rows, y)
  spec own = Cell { grid: owner.grid, column: columns[0].cell, row: rows[0].cell }
  spec opposite = Cell { grid: owner.grid, column: columns[1].cell, row: rows[1].cell }
  prove is_in(grid.layout, own, x, y)
  prove not is_hidden(@grids, own)
  prove identical(water_in(@grids, own), grid.water_at(own.column, own.row))
  own_height = grid.height_at(columns[0].cell, rows[0].cell) else return :dry
  prove is_blended(@grids, own, x, y)

  var sum = 0.0, weights = 0.0, lowest = own_height, highest = own_height
  var has_wet_side = false
  for j, row in rows {
    invariant are_blended(lowest, highest, @grids, x, y)
    invariant can_divide(sum, weights, 2 * j)
    invariant if has_wet_side { is_joined(@grids, own, opposite, x, y) }

    for i, column in columns {
      invariant are_blended(lowest, highest, @grids, x, y)
      invariant can_divide(sum, weights, 2 * j + i)
      invariant if has_wet_side { is_joined(@grids, own, opposite, x, y) }

      // The opposite cell comes last. Its water can only get here through one of the two sides.
      if i == 1 and j == 1 and not has_wet_side { continue }

      spec cell = Cell { grid: owner.grid, column: column.cell, row: row.cell }
      proof hidden_has_no_tile(self, cell)
      height = grid.height_at(column.cell, row.cell) else continue
      (x_span, y_span) = (grid.x.span_of(column.cell), grid.y.span_of(row.cell))
      if not owns_any_of(@tiles, owner, x_span, y_span) { continue }
      if i != j { has_wet_side = true }

      prove is_blended(@grids, cell, x, y)
      weight = column.weight * row.weight
      proof term_keeps_quotient(sum, weights, 2 * j + i, height, weight)
      sum += F64(height) * weight
      weights += weight
      (lowest, highest) = (min(lowest, height), max(highest, height))
    }
  }

  // A reading has to stay among its heights, however the sums round.
  :water(F32(sum / weights).clamp(lowest, highest))
}

// Returns whether a tile's grid owns any of a rectangle. That tile is tried first, since it usually
// has some of a nearby one, and then the others needn't be searched.
fn owns_any_of(tiles: [Tile], near: Tile, x: Span, y: Span) -> Bool {
  near.meets(x, y) or tiles.any(tile => tile.grid == near.grid and tile.meets(x, y))
}

// A column or a row of cells, and its weight in a blend.
data Term { cell: Int, weight: F64 }

// Along one axis, returns the cell that a point is in, and then the one whose center is on the
// point's other side. At a center, or beyond the outermost one, both are the point's own cell.
fn terms_around(cells: CellAxis, count: Int, point: Int) -> [Term; 2] {
  spec from_edge = point - cells.ground.start
  proved require cells.ground.end - cells.ground.start == count * cells.cell_size <= Int.max_value()
  proved require cells.ground.has(point)
  claim result[0].cell * cells.cell_size <= from_edge < (result[0].cell + 1) * cells.cell_size
  claim every term in result { is_near(cells.cell_size, count, term.cell, from_edge) }
  claim 0.49 <= result[0].weight <= 1.0 and 0.0 <= result[1].weight <= 1.0
  claim never panics

  own = (point - cells.ground.start) / cells.cell_size
  offset = (point - cells.ground.start) % cells.cell_size

  // A center can fall on a half unit, so this is in halves. Doubling `offset` could overflow.
  past_center = offset - (cells.cell_size - offset)
  next = own + past_center.sign()
  weight = F64(past_center.abs()) / (2.0 * F64(cells.cell_size))
  [
    Term { cell: own, weight: 1.0 - weight },
    Term { cell: if 0 <= next < count { next } else { own }, weight },
  ]
}
