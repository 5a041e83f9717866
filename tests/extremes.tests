// Sizes and positions that are too large for the model to visit every unit of ground, and heights
// that no sea has.

import random
import wavegrids { Layout, Mode, Scene, Viewport }
import ./checks { expect_pictures, expect_readings }
import ./model { RawGrid }
import ./samples { any_cells, any_grids, any_view, pixels_of, row_of }
import ./scenes { scene_of }

test "a cell of 1 unit shows inside one of 2^60, with no fine grid to pay for" {
  scene = Scene.new([row_of(0, 1 << 60, [1.0, 2.0]), row_of(1 << 59, 1, [5.0])])
  ocean = Viewport { x: 0, y: 0, width: 1 << 61, height: 1 << 60, columns: 2, rows: 1 }
  expect pixels_of(scene.paint(ocean, :peak)) == [:water(5.0), :water(2.0)]
  expect pixels_of(scene.paint(ocean, :average)) == [:water(1.0), :water(2.0)]
  expect scene.sources(ocean, 0, 0).map(source => source.grid) == [0, 1]

  // Here a whole coarse cell, measured in ticks, wouldn't fit in 64 bits.
  shore = Viewport { x: (1 << 60) - 1, y: 0, width: 2, height: 1, columns: 101, rows: 1 }
  expect pixels_of(scene.paint(shore, :average))[49..52] == [:water(1.0), :water(1.5), :water(2.0)]
}

test "a viewport can be as far from the grids as numbers allow" {
  (low, high) = (Int.min_value(), Int.max_value() - 2)
  scene = Scene.new([row_of(low, 1, [1.0, 2.0]), row_of(high, 1, [3.0, 4.0])])
  mode = each(Mode.all)
  view = Viewport { x: low, y: 0, width: 2, height: 1, columns: 2, rows: 1 }
  expect pixels_of(scene.paint(view, mode)) == [:water(1.0), :water(2.0)]
  expect pixels_of(scene.paint(Viewport { ..view, x: high }, mode)) == [:water(3.0), :water(4.0)]
  expect scene.paint(Viewport { ..view, y: low }, mode).at(0, 0) == :uncovered
}

test "a viewport whose far edge is past the largest number is refused" {
  unit = 1 << 43
  y = Int.max_value() - 31 * unit
  view = Viewport { x: 0, y, width: unit, height: 32 * unit, columns: 1, rows: 24 }
  expect Scene.new([]).paint(view, :peak) fails :too_large
  expect Scene.new([]).paint(Viewport { ..view, y: y - unit }, :peak).at(0, 23) == :uncovered
}

// Scaling by a power of two changes no rounding, so even the averages have to match exactly.
test "the picture doesn't depend on the unit or the origin" (seed: u64) {
  var rng = random.new(seed)
  grids = any_grids(edit rng)
  view = any_view(edit rng)
  scale = 1 << rng.below(53)

  // No edge of a sample is more than 33 units from the origin.
  shift = (rng.below(3) - 1) * (Int.max_value() - 33 * scale)

  moved = scene_of(grids.map(raw => RawGrid {
    ..raw,
    layout: Layout {
      ..raw.layout,
      x: raw.layout.x * scale + shift,
      y: raw.layout.y * scale - shift,
      cell_width: raw.layout.cell_width * scale,
      cell_height: raw.layout.cell_height * scale,
    },
  }))

  moved_view = Viewport {
    ..view,
    x: view.x * scale + shift,
    y: view.y * scale - shift,
    width: view.width * scale,
    height: view.height * scale,
  }

  for mode in Mode.all {
    expect pixels_of(moved.paint(moved_view, mode)) == pixels_of(scene_of(grids).paint(view, mode))
  }
}

test "the model's two ways of finding a pixel's cells agree" (seed: u64) {
  var rng = random.new(seed)
  grids = any_grids(edit rng)
  view = any_view(edit rng)
  (column, row) = (rng.below(view.columns), rng.below(view.rows))
  expect model.parts_of_large(grids, view, column, row) == model.parts_of(grids, view, column, row)
}

// A number from 1 to 2^bits. Most are near that, and some are far smaller.
fn any_size(edit rng: random.Rng, bits: Int) -> Int {
  1 + rng.below(1 << if rng.below(4) == 0 { rng.below(bits + 1) } else { bits })
}

test "huge cells and pixels needn't share a unit, or be near each other in size" (seed: u64) {
  var rng = random.new(seed), grids = List<RawGrid>()
  bits = 1 + rng.below(57)
  for _ in 0..1 + rng.below(8) {
    layout = Layout {
      x: -any_size(edit rng, bits),
      y: -any_size(edit rng, bits),
      cell_width: any_size(edit rng, bits),
      cell_height: any_size(edit rng, bits),
      columns: 1 + rng.below(6),
      rows: 1 + rng.below(6),
    }

    grids.push(any_cells(edit rng, layout))
  }

  view = Viewport {
    x: -any_size(edit rng, bits),
    y: -any_size(edit rng, bits),
    width: any_size(edit rng, bits + 2),
    height: any_size(edit rng, bits + 2),
    columns: 1 + rng.below(15),
    rows: 1 + rng.below(15),
  }

  expect_pictures(grids, view, (column, row) => model.parts_of_large(grids, view, column, row))
  expect_readings(grids, view)
}

// Most are near 2^exponent, so that they matter to each other's sums.
fn any_height(edit rng: random.Rng, exponent: Int) -> F32 {
  limits: [F32; 4] = [F32.max_value(), F32.min_value(), 1e-45, 0.0]
  if rng.below(20) == 0 { return limits[rng.below(4)] }
  F32((2.0 * rng.float() - 1.0) * 2.0.powi(exponent))
}

test "heights can be of any size and sign that an F32 holds" (seed: u64) {
  var rng = random.new(seed)
  var grids = any_grids(edit rng)
  exponent = each(-145, rng.below(272) - 145, 127)
  for edit raw in grids {
    for edit height in raw.heights { height = any_height(edit rng, exponent) }
  }

  view = any_view(edit rng)
  expect_pictures(grids, view, (column, row) => model.parts_of(grids, view, column, row))
  expect_readings(grids, view)
}
