// One rectangle of simulation cells, and where it lies on the ground.

import ./span { Span }

// Where a grid lies, in whole units of the caller's choosing. Cell (0, 0) has the least x and y,
// and its corner is at (x, y).
pub data Layout { x: Int, y: Int, cell_width: Int, cell_height: Int, columns: Int, rows: Int }

pub type GridError =
  | not_positive
  | too_large
  | wrong_count(heights: Int, dry_flags: Int)
  | not_finite(column: Int, row: Int)

GridError is Shown {
  fn text(self) -> Text {
    match self {
      :not_positive => "a grid's cell sizes, columns and rows must all be at least 1"
      :too_large => "the grid's size or far edge doesn't fit in 64 bits"
      :wrong_count(heights, dry_flags) =>
        "each cell needs a height and a dry flag, but there are {heights} and {dry_flags}"
      :not_finite(column, row) => "the wet cell at column {column}, row {row} isn't finite"
    }
  }
}

// What a dry cell holds in place of its height. It's below every wet height, so a search for the
// peak needs no flags.
pub const dry_mark = -F32.infinity()

// A grid's columns, or its rows: cells of one size that fill a span of ground.
pub data CellAxis { ground: Span, cell_size: Int } where cell_size > 0

fn CellAxis.new(start: Int, cell_size: Int, count: Int) -> CellAxis {
  if cell_size < 1 or count < 1 { fail GridError.not_positive }
  size = cell_size.checked_mul(count) else fail GridError.too_large
  end = start.checked_add(size) else fail GridError.too_large
  CellAxis { ground: Span { start, end }, cell_size }
}

pub fn CellAxis.span_of(self, cell: Int) -> Span {
  start = @ground.start + cell * @cell_size
  Span { start, end: start + @cell_size }
}

spec fn CellAxis.is_line_of(self, start: Int, cell_size: Int, count: Int) -> Bool {
  count > 0
    and cell_size * count <= Int.max_value()
    and @cell_size == cell_size
    and @ground.start == start
    and @ground.end == start + cell_size * count
}

spec fn is_sound(start: Int, cell_size: Int, count: Int) -> Bool {
  cell_size > 0 and count > 0 and max(start, 0) + cell_size * count <= Int.max_value()
}

pub type Grid {
  pub readonly layout: Layout,
  internal readonly x: CellAxis,
  internal readonly y: CellAxis,
  cells: List<F32>,
}
  claim @x.is_line_of(@layout.x, @layout.cell_width, @layout.columns)
  claim @y.is_line_of(@layout.y, @layout.cell_height, @layout.rows)
  claim @cells.size == @layout.columns * @layout.rows
  claim every cell in @cells { dry_mark <= cell < F32.infinity() }

// Both lists go row by row. A dry cell's height is discarded, so it can be anything, even NaN.
pub fn Grid.new(layout: Layout, take heights: List<F32>, dry: [Bool]) -> Grid fails GridError {
  claim if succeeds {
    result.layout == layout and every i, is_dry in dry {
      identical(water(result.cells[i]), if is_dry { none } else { some((old heights)[i]) })
    }
  }

  claim if succeeds {
    every row in 0..layout.rows {
      every column in 0..layout.columns {
        i = row * layout.columns + column
        identical(result.water_at(column, row), if dry[i] { none } else { some((old heights)[i]) })
      }
    }
  }

  claim succeeds
    == (is_sound(layout.x, layout.cell_width, layout.columns)
      and is_sound(layout.y, layout.cell_height, layout.rows)
      and (old heights).size == layout.columns * layout.rows
      and dry.size == (old heights).size
      and every i, is_dry in dry { is_dry or (old heights)[i].is_finite() })

  x = CellAxis.new(layout.x, layout.cell_width, layout.columns)
  y = CellAxis.new(layout.y, layout.cell_height, layout.rows)
  if layout.columns.checked_mul(layout.rows) != heights.size or dry.size != heights.size {
    fail :wrong_count(heights: heights.size, dry_flags: dry.size)
  }

  if not mark_dry(edit heights, dry) {
    for i, height in heights {
      if not dry[i] and not height.is_finite() {
        fail :not_finite(column: i % layout.columns, row: i / layout.columns)
      }
    }
  }

  Grid { layout, x, y, cells: heights }
}

// Returns whether every wet height is finite. It doesn't stop at a bad one, so that it vectorizes.
simd fn mark_dry(edit heights: [F32], dry: [Bool]) -> Bool {
  require heights.size == dry.size

  var any_bad: u32 = 0
  for i in 0..heights.size {
    any_bad |= if dry[i] | (heights[i].abs() < F32.infinity()) { 0 } else { 1 }
    heights[i] = if dry[i] { dry_mark } else { heights[i] }
  }

  any_bad == 0
}

fn water(cell: F32) -> F32? {
  if cell > dry_mark { cell } else { none }
}

// Returns a cell's water height, or none if it's dry.
pub fn Grid.height_at(self, column: Int, row: Int) -> F32? {
  require 0 <= column < @layout.columns, 0 <= row < @layout.rows
  claim identical(result, @water_at(column, row))
  claim never panics

  water(@cells[row * @layout.columns + column])
}

// Returns part of a row as it's stored, with `dry_mark` for each dry cell.
internal fn Grid.cells_in(self, row: Int, columns: Span) -> [F32] {
  claim result.size == columns.end - columns.start
  claim every i, cell in result { identical(cell, @stored(columns.start + i, row)) }

  @cells.chunk(row, @layout.columns)[columns.start..columns.end]
}

// What claims call a cell's height. It's none if the cell is dry.
internal spec fn Grid.water_at(self, column: Int, row: Int) -> F32? {
  if @stored(column, row) > dry_mark { @stored(column, row) } else { none }
}

internal spec fn Grid.stored(self, column: Int, row: Int) -> F32 {
  opaque

  claim dry_mark <= result < F32.infinity()

  @cells.get(row * @layout.columns + column) else dry_mark
}
