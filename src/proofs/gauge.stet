// Why a reading stays among the heights that it blends.

part of scene

// Both are heights of cells that are blended.
spec fn are_blended(lowest: F32, highest: F32, grids: [Grid], x: Int, y: Int) -> Bool {
  lowest <= highest and has_height(grids, lowest, x, y) and has_height(grids, highest, x, y)
}

spec fn has_height(grids: [Grid], height: F32, x: Int, y: Int) -> Bool {
  any cell: Cell {
    is_blended(grids, cell, x, y) and water_in(grids, cell) == some(height)
  }
}

// The point's own cell comes first, and from then on the sums' quotient isn't NaN.
spec fn can_divide(sum: F64, weights: F64, terms: Int) -> Bool {
  require 0 <= terms <= 4

  sum.abs() <= F64(terms) * 1e39
    and 0.0 <= weights <= F64(terms) * 2.0
    and (terms == 0 or weights >= 0.2)
}

proof fn term_keeps_quotient(sum: F64, weights: F64, terms: Int, height: F32, weight: F64) {
  require 0 <= terms < 4, can_divide(sum, weights, terms)
  require height.is_finite(), 0.0 <= weight <= 1.0, terms > 0 or weight >= 0.2
  claim can_divide(sum + F64(height) * weight, weights + weight, terms + 1)
}

proof fn hidden_has_no_tile(scene: Scene, cell: Cell) {
  require 0 <= cell.grid < scene.grids.size

  spec grid = scene.grids[cell.grid]

  require 0 <= cell.column < grid.layout.columns, 0 <= cell.row < grid.layout.rows

  claim every tile in scene.tiles {
    if tile.grid == cell.grid
        and tile.meets(grid.x.span_of(cell.column), grid.y.span_of(cell.row)) {
      not is_hidden(scene.grids, cell)
    }
  } by {
    x = max(tile.x.start, grid.x.span_of(cell.column).start)
    y = max(tile.y.start, grid.y.span_of(cell.row).start)
    prove owns(scene.grids, cell.grid, x, y) and is_in(grid.layout, cell, x, y)
  }
}

// Along one axis, a cell that's near a point is its own cell, or next to it.
proof fn near_is_next(cell_size: Int, cells: Int, own: Int, cell: Int, offset: Int) {
  require own * cell_size <= offset < (own + 1) * cell_size
  require is_near(cell_size, cells, cell, offset)
  claim own - 1 <= cell <= own + 1
}
