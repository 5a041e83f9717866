const view = Viewport { x: -5, y: 0, width: 10, height: 1, columns: 4, rows: 1 }

fn pixels_over(start: Int, end: Int) -> (Int, Int) {
  pixels = Axes.new(view).x.pixels_over(Span { start, end })
  (pixels.start, pixels.end)
}

test "a span is shown by every pixel that it overlaps" {
  expect pixels_over(-3, -2) == (0, 2)  // The first pixel ends at -2.5.
  expect pixels_over(0, 1) == (2, 3)
  expect pixels_over(-1, 0) == (1, 2)
  expect pixels_over(Int.min_value(), Int.max_value()) == (0, 4)
  expect pixels_over(5, 9) == (0, 0)
}

test "a viewport has to be positive, and fit in 64 bits" {
  expect Axes.new(Viewport { ..view, width: 0 }) fails :not_positive
  expect Axes.new(Viewport { ..view, rows: -1 }) fails :not_positive
  expect Axes.new(Viewport { ..view, width: 1 << 61 }) fails :too_large
  expect Axes.new(Viewport { ..view, y: Int.max_value() }) fails :too_large
  expect Axes.new(Viewport { ..view, columns: 1 << 32, rows: 1 << 32 }) fails :too_large
}
