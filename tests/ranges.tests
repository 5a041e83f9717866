// A pixel or a cell that's out of range has to panic. Rows are stored end to end, so a column
// that's just outside one would otherwise give a value from the row beside it.

import sim
import tasks
import wavegrids { Band, Grid, Layout, Mode, Scene, Summary, Viewport }

// The viewport shows only the middle of the grid, so there are cells beyond each of its edges.
const layout = Layout { x: -2, y: -2, cell_width: 4, cell_height: 4, columns: 3, rows: 2 }
const view = Viewport { x: 0, y: 0, width: 3, height: 2, columns: 3, rows: 2 }

fn sea() -> Grid { Grid.new(layout, [1.0, 2.0, 3.0, 4.0, 5.0, 6.0], [false; 6]) }

// Tries each place in and around three columns and two rows, and some that are far away.
fn expect_panics_outside(ask: concurrent fn(Int, Int)) {
  places = [Int.min_value(), -2, -1, 0, 1, 2, 3, 4, Int.max_value()]
  sim.allow_panics(places.size * places.size)
  for row in places {
    for column in places {
      var panicked = false
      tasks.isolated(() => ask(column, row)) catch _ { panicked = true }
      expect (column, row, panicked) == (column, row, not (0 <= column < 3 and 0 <= row < 2))
    }
  }
}

test "a cell that's out of range panics" {
  grid = sea()
  expect_panics_outside((column, row) => { _ = grid.height_at(column, row) })
}

test "a pixel that's out of range panics" {
  picture = Scene.new([sea()]).paint(view, each(Mode.all))
  expect_panics_outside((column, row) => { _ = picture.at(column, row) })
}

test "asking for the sources of a pixel that's out of range panics, even with no grids" {
  scene = Scene.new(if each(true, false) { [sea()] } else { [] })
  expect_panics_outside((column, row) => {
    _ = scene.sources(view, column, row) catch _ { [] }
  })
}

test "a summary's pixel that's out of range panics, even with no frames" {
  var summary = Summary.new(view, Band { low: 0.0, high: 0.0 })
  if each(true, false) { summary.add(Scene.new([sea()]), 0) }
  expect_panics_outside((column, row) => { _ = summary.at(column, row) })
}
