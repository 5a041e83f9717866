fn square(grid: Size, cell_area: Int, x: Int, y: Int, size: Int) -> Footprint {
  Footprint {
    grid,
    cell_area,
    x: Span { start: x, end: x + size },
    y: Span { start: y, end: y + size },
  }
}

expect divide_ground([]).is_empty()

test "a nested grid leaves four tiles around it" {
  expect divide_ground([square(0, 9, 0, 0, 9), square(1, 1, 3, 3, 3)]).map(t => t.grid)
    == [0, 0, 1, 0, 0]
}

test "grids side by side don't cut each other up" {
  expect divide_ground([square(0, 1, 0, 0, 5), square(1, 1, 5, 2, 5)]).size == 2
}

test "a tile doesn't grow across bare ground" {
  expect divide_ground([square(0, 1, 0, 0, 2), square(1, 1, 0, 5, 2)]).map(t => t.y)
    == [Span { start: 0, end: 2 }, Span { start: 5, end: 7 }]
}
