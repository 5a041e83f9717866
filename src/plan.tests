import ./grid { Layout }
import ./scene { Scene }
import ./viewport { Viewport }

fn square(y: Int, cell_size: Int, cells: Int) -> Grid {
  layout = Layout {
    x: 0,
    y,
    cell_width: cell_size,
    cell_height: cell_size,
    columns: cells,
    rows: cells,
  }

  Grid.new(layout, List.filled(cells * cells, F32(1.0)), List.filled(cells * cells, false))
}

fn rows_from(first: Int, count: Size) -> List<Int> { List.filled_by(count, i => first + i) }

// Returns the rows that go out one by one. Each pixel has to go out just once.
fn single_rows_of(scene: Scene, view: Viewport) -> List<Int> {
  plan = Plan.new(Axes.new(view), scene.grids, scene.tiles)
  var visits = List.filled(view.columns * view.rows, List<Span>())
  plan.each_strip(edit visits, (_, strip, edit pixels) => {
    for edit pixel in pixels { pixel.push(strip.rows) }
  })

  for at, rows in visits { expect rows.size == 1 and rows[0].has(at / view.columns) }
  rows_from(0, view.rows).filter(row => visits[row * view.columns][0].size() == 1)
}

// The same, in a view of 64 by 480 pixels that are `size` units each.
fn single_rows(take grids: List<Grid>, size: Int) -> List<Int> {
  scene = Scene.new(grids)
  view = Viewport { x: 0, y: 0, width: 64 * size, height: 480 * size, columns: 64, rows: 480 }
  single_rows_of(scene, view)
}

test "the rows of the strip that has a fine harbor go out one by one, wherever it is" {
  first = each(0, 240, 464)
  harbor = square((first + each(0, 5, 11)) * 250, 1, 1024)
  expect single_rows([square(0, 2000, 60), harbor], 250) == rows_from(first, 16)
}

test "a harbor can be many grids, each under a single row" {
  grids = List.filled_by(4, i => square((240 + i) * 1000, 1, 512))
  expect single_rows(grids, 1000) == rows_from(240, 16)
}

test "a strip stays whole if its work is small, is under one row, or is like the others'" {
  expect single_rows([square(0, 10, 100)], 250).is_empty()
  expect single_rows([square(0, 1, 1024)], 2000).is_empty()
  expect single_rows([square(0, 1, 4800)], 10).is_empty()
}

test "a short last strip can go out row by row" {
  layout = Layout { x: 500, y: 8000, cell_width: 1, cell_height: 1, columns: 500, rows: 2000 }
  cells = layout.columns * layout.rows
  scene = Scene.new([Grid.new(layout, List.filled(cells, F32(1.0)), List.filled(cells, false))])
  view = Viewport { x: 0, y: 0, width: 1500, height: 10_000, columns: 3, rows: 20 }
  expect single_rows_of(scene, view) == rows_from(16, 4)
}
