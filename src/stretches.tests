// Each grid is a cell area, a start and an end.
fn divide(grids: [(Int, Int, Int)]) -> List<(Int, Int, Int)> {
  var crossing = List<Footprint>()
  for grid, (cell_area, start, end) in grids {
    x = Span { start, end }
    crossing.push(Footprint { grid, cell_area, x, y: Span { start: 0, end: 1 } })
  }

  crossing.sort_by(footprint => footprint.x.start)
  divide_row(crossing).map(stretch => (stretch.grid, stretch.x.start, stretch.x.end))
}

expect divide([]).is_empty()

test "a fine grid splits a coarse one, in whichever order they're listed" {
  expect divide([(9, 0, 12), (1, 4, 6)]) == [(0, 0, 4), (1, 4, 6), (0, 6, 12)]
  expect divide([(1, 4, 6), (9, 0, 12)]) == [(1, 0, 4), (0, 4, 6), (1, 6, 12)]
}

test "a hidden grid doesn't split the one that hides it" {
  expect divide([(1, 0, 12), (9, 3, 6)]) == [(0, 0, 12)]
}

test "the later grid wins a tie, and bare ground has no stretch" {
  expect divide([(4, 0, 6), (4, 4, 8), (4, 10, 12)]) == [(0, 0, 4), (1, 4, 8), (2, 10, 12)]
}

test "a row can reach both ends of the number line" {
  (low, high) = (Int.min_value(), Int.max_value())
  expect divide([(1, low, -1), (1, 0, high)]) == [(0, low, -1), (1, 0, high)]
}

type Small = Int where 0 <= it <= 12

test "each point belongs to the finest grid that covers it, once" (
  shapes: [(Small, Small, Small)],
) {
  grids = shapes.map(((area, start, size)) => (area + 1, start - 6, start - 5 + size))
  stretches = divide(grids)

  for x in -7..21 {
    var finest: List<Int> = []
    for i, (area, start, end) in grids {
      if start <= x < end and finest.all(best => area <= grids[best].0) { finest = [i] }
    }

    expect stretches.filter(s => s.1 <= x < s.2).map(s => s.0) == finest
  }

  expect stretches.all(s => s.1 < s.2) and stretches.map(s => s.1).is_sorted()
}
