import ./scene { Scene }
import ./viewport { Viewport }
import /tests/scenes { level_grid }

fn rows_from(first: Int, count: Size) -> List<Int> { List.filled_by(count, i => first + i) }

// Returns the rows that go out one by one. Each pixel has to go out just once.
fn single_rows_of(scene: Scene, view: Viewport) -> List<Int> {
  plan = Plan.new(Axes.new(view), scene.grids, scene.tiles)
  var visits = List.filled(view.columns * view.rows, List<Span>())
  plan.each_strip(edit visits, (_, strip, edit pixels) => {
    for edit pixel in pixels { pixel.push(strip.rows) }
  })

  for at, rows in visits { expect rows.size == 1 and rows[0].has(at / view.columns) }
  rows_from(0, view.rows).filter(row => visits[row * view.columns][0].size() == 1)
}

// The same, in a view of 64 by 480 pixels that are `size` units each.
fn single_rows(take grids: List<Grid>, size: Int) -> List<Int> {
  scene = Scene.new(grids)
  view = Viewport { x: 0, y: 0, width: 64 * size, height: 480 * size, columns: 64, rows: 480 }
  single_rows_of(scene, view)
}

test "the rows of the strip that has a fine harbor go out one by one, wherever it is" {
  first = each(0, 240, 464)
  harbor = level_grid(0, (first + each(0, 5, 11)) * 250, 1, 1024, 1024)
  expect single_rows([level_grid(0, 0, 2000, 60, 60), harbor], 250) == rows_from(first, 16)
}

test "a harbor can be many grids, each under a single row" {
  grids = List.filled_by(4, i => level_grid(0, (240 + i) * 1000, 1, 512, 512))
  expect single_rows(grids, 1000) == rows_from(240, 16)
}

test "a strip stays whole if its work is small, is under one row, or is like the others'" {
  expect single_rows([level_grid(0, 0, 10, 100, 100)], 250).is_empty()
  expect single_rows([level_grid(0, 0, 1, 1024, 1024)], 2000).is_empty()
  expect single_rows([level_grid(0, 0, 1, 4800, 4800)], 10).is_empty()
}

test "a short last strip can go out row by row" {
  scene = Scene.new([level_grid(500, 8000, 1, 500, 2000)])
  view = Viewport { x: 0, y: 0, width: 1500, height: 10_000, columns: 3, rows: 20 }
  expect single_rows_of(scene, view) == rows_from(16, 4)
}
