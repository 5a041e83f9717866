const two_by_two = Layout { x: -3, y: 5, cell_width: 2, cell_height: 7, columns: 2, rows: 2 }
const all_wet = [false; 4]

test "cells go row by row, and zero is a height like any other" {
  grid = Grid.new(two_by_two, [1.5, 0.0, -2.0, F32.min_value()], all_wet)
  expect grid.height_at(0, 0) == 1.5
  expect grid.height_at(1, 0) == 0.0
  expect grid.height_at(0, 1) == -2.0
  expect grid.height_at(1, 1) == F32.min_value()
  expect grid.x.ground == Span { start: -3, end: 1 }
  expect grid.y.ground == Span { start: 5, end: 19 }
}

test "a dry cell has no height, whatever was stored for it" {
  stored: F32 = each(0.0, 99.0, F32.nan(), F32.infinity())
  grid = Grid.new(two_by_two, [1.0, stored, 1.0, 1.0], [false, true, false, false])
  expect grid.height_at(1, 0) is none
}

test "a wet cell has to be finite" {
  bad = each(F32.nan(), F32.infinity(), -F32.infinity())
  expect Grid.new(two_by_two, [1.0, 1.0, bad, 1.0], all_wet) fails :not_finite(column: 0, row: 1)
}

test "each cell needs a height and a flag" {
  expect Grid.new(two_by_two, [1.0], [false]) fails :wrong_count(heights: 1, dry_flags: 1)
  expect Grid.new(two_by_two, [1.0, 1.0, 1.0, 1.0], []) fails :wrong_count(_, _)
  expect Grid.new(
    Layout { ..two_by_two, columns: 1 << 32, rows: 1 << 32 },
    [],
    [],
  ) fails :wrong_count(_, _)
}

test "a layout has to be positive, and fit in 64 bits" {
  expect Grid.new(Layout { ..two_by_two, rows: 0 }, [], []) fails :not_positive
  expect Grid.new(Layout { ..two_by_two, cell_width: -1 }, [], []) fails :not_positive
  expect Grid.new(Layout { ..two_by_two, cell_width: 1 << 62 }, [], []) fails :too_large
  expect Grid.new(Layout { ..two_by_two, y: Int.max_value() - 13 }, [], []) fails :too_large
}
