// Why a reading stays among the heights that it blends.

part of scene

spec fn CellPair.is_within(self, cells: Int) -> Bool { 0 <= @own < cells and 0 <= @next < cells }

// A point that's `offset` from its grid's edge is in the own cell, and near both.
spec fn CellPair.is_around(self, cell_size: Int, cells: Int, offset: Int) -> Bool {
  @own * cell_size <= offset < (@own + 1) * cell_size
    and is_near(cell_size, cells, @own, offset)
    and is_near(cell_size, cells, @next, offset)
}

spec fn Corners.has(self, height: F32) -> Bool {
  identical(@own, height)
    or identical(@across, some(height))
    or identical(@down, some(height))
    or identical(@opposite, some(height))
}

// If there's a height, it's the cell's, and the cell isn't hidden.
spec fn is_visible_or_none(water: F32?, grids: [Grid], cell: Cell) -> Bool {
  water is none or (identical(water, water_in(grids, cell)) and not is_hidden(grids, cell))
}

// Each height is from its own corner, and the opposite one comes only with one of the sides.
spec fn are_chosen(
  chosen: Corners?,
  grids: [Grid],
  grid: Size,
  columns: CellPair,
  rows: CellPair,
) -> Bool {
  own = Cell { grid, column: columns.own, row: rows.own }
  heights = chosen else return water_in(grids, own) is none
  identical(water_in(grids, own), some(heights.own))
    and is_visible_or_none(heights.across, grids, Cell { ..own, column: columns.next })
    and is_visible_or_none(heights.down, grids, Cell { ..own, row: rows.next })
    and is_visible_or_none(heights.opposite, grids, Cell {
      grid,
      column: columns.next,
      row: rows.next,
    })
    and (heights.opposite is none or heights.across is not none or heights.down is not none)
}

// Each height that the code chose is that of a cell that the rules say to blend.
proof fn chosen_are_blended(
  heights: Corners,
  grids: [Grid],
  grid: Size,
  columns: CellPair,
  rows: CellPair,
  x: Int,
  y: Int,
) {
  require Int.min_value() <= min(x, y), max(x, y) <= Int.max_value()
  require owns(grids, grid, x, y), are_chosen(heights, grids, grid, columns, rows)

  spec layout = grids[grid].layout

  require columns.is_around(layout.cell_width, layout.columns, x - layout.x)
  require rows.is_around(layout.cell_height, layout.rows, y - layout.y)

  claim every height: F32 {
    if heights.has(height) {
      any cell: Cell {
        is_blended(grids, cell, x, y) and water_in(grids, cell) == some(height)
      }
    }
  }
}

// The point's own cell comes first, and from then on the sums' quotient isn't NaN.
spec fn can_divide(sum: F64, weights: F64, terms: Int) -> Bool {
  require 0 <= terms <= 4

  sum.abs() <= F64(terms) * 1e39
    and 0.0 <= weights <= F64(terms) * 2.0
    and (terms == 0 or weights >= 0.2)
}

proof fn term_keeps_quotient(sum: F64, weights: F64, terms: Int, height: F32, weight: F64) {
  require 0 <= terms < 4, can_divide(sum, weights, terms)
  require height.is_finite(), 0.0 <= weight <= 1.0, terms > 0 or weight >= 0.2
  claim can_divide(sum + F64(height) * weight, weights + weight, terms + 1)
}

proof fn hidden_has_no_tile(scene: Scene, cell: Cell) {
  require 0 <= cell.grid < scene.grids.size

  spec grid = scene.grids[cell.grid]

  require 0 <= cell.column < grid.layout.columns, 0 <= cell.row < grid.layout.rows

  claim every tile in scene.tiles {
    if tile.grid == cell.grid
        and tile.meets(grid.x.span_of(cell.column), grid.y.span_of(cell.row)) {
      not is_hidden(scene.grids, cell)
    }
  } by {
    x = max(tile.x.start, grid.x.span_of(cell.column).start)
    y = max(tile.y.start, grid.y.span_of(cell.row).start)
    prove owns(scene.grids, cell.grid, x, y) and is_in(grid.layout, cell, x, y)
  }
}

// Along one axis, a cell that's near a point is its own cell, or next to it.
proof fn near_is_next(cell_size: Int, cells: Int, own: Int, cell: Int, offset: Int) {
  require own * cell_size <= offset < (own + 1) * cell_size
  require is_near(cell_size, cells, cell, offset)
  claim own - 1 <= cell <= own + 1
}
