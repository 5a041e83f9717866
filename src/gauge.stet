// Reads the water at one point, by blending the cells around it.

part of scene

// Returns the bilinear blend of the four cells whose centers surround a point, in the grid that
// owns it. A neighbor that's dry, or that finer grids hide completely, is left out, and the other
// cells' weights are scaled up. If both of those beside the point's own cell are left out, so is
// the one that's diagonally opposite.
pub fn Scene.reading_at(self, x: Int, y: Int) -> Pixel {
  claim is_like_its_cell(result, @grids, x, y)
  claim if result is :water(height) { is_among_blended(height, @grids, x, y) }

  // No point is refused, and no number overflows.
  claim never panics

  owner = @tiles.first_where(tile => tile.x.has(x) and tile.y.has(y)) else return :uncovered
  prove owns(@grids, owner.grid, x, y)
  grid = @grids[owner.grid]
  columns = cells_around(grid.x, grid.layout.columns, x)
  rows = cells_around(grid.y, grid.layout.rows, y)

  heights = heights_to_blend(self, owner, columns, rows) else return :dry
  proof chosen_are_blended(heights, @grids, owner.grid, columns, rows, x, y)
  :water(heights.blend(columns.next_weight, rows.next_weight))
}

// Along one axis, the cell that a point is in, and the one whose center is on the point's other
// side. At a center, or beyond the outermost one, `next` is the point's own cell again.
data CellPair { own: Int, next: Int, next_weight: F64 }

fn cells_around(cells: CellAxis, count: Int, point: Int) -> CellPair {
  proved require cells.ground.end - cells.ground.start == count * cells.cell_size <= Int.max_value()
  proved require cells.ground.has(point)
  claim result.is_around(cells.cell_size, count, point - cells.ground.start)
  claim 0.0 <= result.next_weight <= 0.51
  claim never panics

  own = (point - cells.ground.start) / cells.cell_size
  offset = (point - cells.ground.start) % cells.cell_size

  // A center can fall on a half unit, so this is in halves. Doubling `offset` could overflow.
  past_center = offset - (cells.cell_size - offset)
  next = own + past_center.sign()
  CellPair {
    own,
    next: if 0 <= next < count { next } else { own },
    next_weight: F64(past_center.abs()) / (2.0 * F64(cells.cell_size)),
  }
}

// The heights of the four cells around a point. A neighbor that's left out has none.
data Corners { own: F32, across: F32?, down: F32?, opposite: F32? }

// Chooses the cells that a reading blends. It returns none if the point's own cell is dry.
fn heights_to_blend(scene: Scene, owner: Tile, columns: CellPair, rows: CellPair) -> Corners? {
  proved require scene.tiles.has(owner) and owner.grid < scene.grids.size
  proved require columns.is_within(scene.grids[owner.grid].layout.columns)
  proved require rows.is_within(scene.grids[owner.grid].layout.rows)
  claim are_chosen(result, scene.grids, owner.grid, columns, rows)
  claim never panics

  own = try scene.grids[owner.grid].height_at(columns.own, rows.own)
  across = visible_water(scene, owner, columns.next, rows.own)
  down = visible_water(scene, owner, columns.own, rows.next)

  // The opposite cell's water can only get here through one of the two sides. At a center or an
  // edge, one side is the own cell again, so there's never a wall. That's right, because the
  // opposite cell is then just the other side again, and no corner lies between.
  is_walled_off = across is none and down is none
  opposite = if is_walled_off { none } else { visible_water(scene, owner, columns.next, rows.next) }
  Corners { own, across, down, opposite }
}

// Returns the height of a cell in a tile's grid, or none if it's dry or completely hidden.
fn visible_water(scene: Scene, near: Tile, column: Int, row: Int) -> F32? {
  proved require scene.tiles.has(near) and near.grid < scene.grids.size
  proved require 0 <= column < scene.grids[near.grid].layout.columns
  proved require 0 <= row < scene.grids[near.grid].layout.rows
  spec cell = Cell { grid: near.grid, column, row }
  claim is_visible_or_none(result, scene.grids, cell)
  claim never panics

  grid = scene.grids[near.grid]
  height = try grid.height_at(column, row)
  proof hidden_has_no_tile(scene, cell)
  (x, y) = (grid.x.span_of(column), grid.y.span_of(row))
  if owns_any_of(scene.tiles, near, x, y) { height } else { none }
}

// Returns whether a tile's grid owns any of a rectangle. That tile is tried first, since it usually
// has some of a nearby one, and then the others needn't be searched.
fn owns_any_of(tiles: [Tile], near: Tile, x: Span, y: Span) -> Bool {
  near.meets(x, y) or has_tile_in(tiles, near.grid, x, y)
}

// This search can be long. Without `simd`, each neighbor gets a copy of it, and that's slower.
simd fn has_tile_in(tiles: [Tile], grid: Size, x: Span, y: Span) -> Bool {
  tiles.any(tile => tile.grid == grid and tile.meets(x, y))
}

// Returns the mean of the heights that are there, given the weights of the next column and row.
fn Corners.blend(self, next_column: F64, next_row: F64) -> F32 {
  proved require 0.0 <= next_column <= 0.51 and 0.0 <= next_row <= 0.51
  proved require every height: F32 {
    if @has(height) { height.is_finite() }
  }

  claim any low: F32 { @has(low) and low <= result }
  claim any high: F32 { @has(high) and result <= high }
  claim never panics

  (own_column, own_row) = (1.0 - next_column, 1.0 - next_row)
  terms = [
    (some(@own), own_column * own_row),
    (@across, next_column * own_row),
    (@down, own_column * next_row),
    (@opposite, next_column * next_row),
  ]

  var sum = 0.0, weights = 0.0, lowest = @own, highest = @own
  for done, (water, weight) in terms {
    invariant lowest <= highest and @has(lowest) and @has(highest)
    invariant can_divide(sum, weights, done)

    height = water else continue
    proof term_keeps_quotient(sum, weights, done, height, weight)
    sum += F64(height) * weight
    weights += weight
    (lowest, highest) = (min(lowest, height), max(highest, height))
  }

  // A reading has to stay among its heights, however the sums round.
  F32(sum / weights).clamp(lowest, highest)
}
