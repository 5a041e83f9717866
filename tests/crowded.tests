// Scenes with more grids, cells or pixels than `any_grids` and `any_view` have.

import random
import wavegrids { Grid, Layout, Mode, Pixel, Scene, Viewport }
import ./checks { expect_pictures, expect_readings }
import ./model { RawGrid }
import ./runs { summary_of }
import ./samples { any_cells, pixels_of }
import ./scenes { scene_of }

fn expect_model(grids: [RawGrid], view: Viewport) {
  expect_pictures(grids, view, (column, row) => model.parts_of(grids, view, column, row))
  expect_readings(grids, view)
}

// A grid of up to `size` units each way, whose corner is in a `width` by `height` rectangle.
fn any_grid(edit rng: random.Rng, width: Int, height: Int, size: Int) -> RawGrid {
  (cell_width, cell_height) = (1 + rng.below(4), 1 + rng.below(4))
  any_cells(edit rng, Layout {
    x: rng.below(width),
    y: rng.below(height),
    cell_width,
    cell_height,
    columns: 1 + rng.below(size / cell_width),
    rows: 1 + rng.below(size / cell_height),
  })
}

test "dozens of grids can cross one row, and lie on top of each other" (seed: u64) {
  var rng = random.new(seed), grids = List<RawGrid>()
  for _ in 0..20 + rng.below(60) { grids.push(any_grid(edit rng, 32, 8, 12)) }

  (columns, rows) = (1 + rng.below(12), 1 + rng.below(24))
  expect_model(grids, Viewport { x: -1, y: -1, width: 46, height: 22, columns, rows })
}

test "each of 300 grids side by side shows over the sea" {
  var rng = random.new(1)
  sea = Layout { x: 0, y: 0, cell_width: 10, cell_height: 10, columns: 60, rows: 1 }
  var grids: List<RawGrid> = [any_cells(edit rng, sea)]
  for i in 0..300 {
    x = 2 * (i * 7 % 300)
    pier = Layout { x, y: i % 3, cell_width: 1, cell_height: 1, columns: 1, rows: 3 }
    grids.push(any_cells(edit rng, pier))
  }

  expect scene_of(grids).stretches(2).size == 600
  expect_model(grids, Viewport { x: 0, y: 0, width: 600, height: 6, columns: 7, rows: 2 })
}

test "each of 300 grids in a pile shows around the next" {
  var rng = random.new(2), grids = List<RawGrid>()
  for i in 0..300 {
    x = i * 7 % 300
    layout = Layout { x, y: 0, cell_width: 600 - 2 * x, cell_height: 1, columns: 1, rows: 1 }
    grids.push(any_cells(edit rng, layout))
  }

  expect scene_of(grids).stretches(0).size == 599
  expect_model(grids, Viewport { x: 0, y: 0, width: 600, height: 1, columns: 250, rows: 1 })
}

// Long rows go through the vector loops, and tall pictures have many strips.
test "grids and pictures can be hundreds of cells and pixels long" (seed: u64) {
  var rng = random.new(seed), grids = List<RawGrid>()
  is_wide = each(true, false)
  for cell_size in 1..=3 {
    (start, cells) = (rng.below(200), 100 + rng.below(200))
    (cell_width, cell_height) = (cell_size, cell_size)
    grids.push(
      any_cells(
        edit rng,
        if is_wide {
          Layout { x: start, y: 0, cell_width, cell_height, columns: cells, rows: 2 }
        } else {
          Layout { x: 0, y: start, cell_width, cell_height, columns: 2, rows: cells }
        },
      )
    )
  }

  (size, pixels) = (300 + rng.below(400), 1 + rng.below(1 << rng.below(10)))
  expect_model(
    grids,
    if is_wide {
      Viewport { x: 0, y: 0, width: size, height: 5, columns: pixels, rows: 2 }
    } else {
      Viewport { x: 0, y: 0, width: 5, height: size, columns: 2, rows: pixels }
    },
  )
}

// A million cells lie under the last four rows, which are a short strip that goes out row by row.
test "fine cells can fill just the last few rows of a picture" {
  layout = Layout { x: 500, y: 8000, cell_width: 1, cell_height: 1, columns: 500, rows: 2000 }
  heights = List.filled_by(1_000_000, i => F32(i / 250_000))
  scene = Scene.new([Grid.new(layout, heights, List.filled(heights.size, false))])
  view = Viewport { x: 0, y: 0, width: 1500, height: 10_000, columns: 3, rows: 20 }

  var expected = List.filled(3 * 20, Pixel.uncovered)
  for row in 16..20 { expected[3 * row + 1] = :water(F32(row - 16)) }
  for mode in Mode.all { expect pixels_of(scene.paint(view, mode)) == expected }

  summary = summary_of(view, [(5, scene)])
  expect pixels_of(summary.highest()) == expected and pixels_of(summary.lowest()) == expected
  for row in 16..20 {
    :water(wave) = summary.at(1, row) else panic("the pixel should be water")
    expect wave.arrival == if row == 16 { none } else { some(5) }
  }
}
