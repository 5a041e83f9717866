import random
import wavegrids { Grid, Layout, Scene, Viewport }
import ./checks { expect_readings }
import ./samples { any_grids, grid_of, row_of }
import ./scenes { scene_of }

// A bay of four cells, and a marina of four finer ones that covers the last of them.
const bay_layout = Layout { x: 0, y: 0, cell_width: 4, cell_height: 4, columns: 2, rows: 2 }
const marina_layout = Layout { x: 4, y: 4, cell_width: 2, cell_height: 2, columns: 2, rows: 2 }

fn bay() -> Grid { grid_of(bay_layout, [0.0, 4.0, 8.0, 20.0]) }

fn marina() -> Grid { grid_of(marina_layout, [1.0, 2.0, 3.0, 4.0]) }

fn dry_marina() -> Grid { grid_of(marina_layout, [none, none, none, none]) }

test "a reading blends the four cells whose centers surround it" {
  scene = Scene.new([bay()])
  expect scene.reading_at(2, 2) == :water(0.0)
  expect scene.reading_at(6, 6) == :water(20.0)
  expect scene.reading_at(3, 2) == :water(1.0)
  expect scene.reading_at(4, 4) == :water(8.0)
  expect scene.reading_at(3, 5) == :water(8.5)
}

test "beyond the outermost centers, the slope isn't carried on" {
  scene = Scene.new([bay()])
  expect scene.reading_at(0, 0) == :water(0.0)
  expect scene.reading_at(7, 0) == :water(4.0)
  expect scene.reading_at(0, 4) == :water(4.0)
  expect scene.reading_at(5, 7) == :water(17.0)
}

test "a point that no grid covers is uncovered" {
  (x, y) = each((8, 0), (0, 8), (-1, 3))
  expect Scene.new([bay()]).reading_at(x, y) == :uncovered
  expect Scene.new([]).reading_at(0, 0) == :uncovered
}

test "a center can fall on a half unit" {
  layout = Layout { x: -3, y: -1, cell_width: 3, cell_height: 5, columns: 2, rows: 1 }
  scene = Scene.new([grid_of(layout, [0.0, 6.0])])
  expect scene.reading_at(-1, 3) == :water(1.0)
  expect scene.reading_at(0, 0) == :water(3.0)
  expect scene.reading_at(1, -1) == :water(5.0)
  expect scene.reading_at(2, 0) == :water(6.0)
}

test "a reading comes from the finest grid, in either order" {
  scene = Scene.new(if each(true, false) { [bay(), marina()] } else { [marina(), bay()] })
  expect scene.reading_at(6, 6) == :water(2.5)
  expect scene.reading_at(7, 6) == :water(3.0)
  expect scene.reading_at(4, 4) == :water(1.0)
  expect scene.reading_at(4, 1) == :water(2.0)
}

test "a reading is dry where the finest grid is, even over coarse water" {
  scene = Scene.new(if each(true, false) { [bay(), dry_marina()] } else { [dry_marina(), bay()] })
  expect scene.reading_at(6, 6) == :dry
  expect scene.reading_at(4, 1) == :water(2.0)
}

test "a reading doesn't reach into the next grid" {
  scene = Scene.new([row_of(0, 4, [1.0]), row_of(4, 4, [9.0])])
  expect scene.reading_at(3, 2) == :water(1.0)
  expect scene.reading_at(4, 2) == :water(9.0)
}

test "cells can be 2^60 wide, and any point can be read" {
  size = 1 << 60
  layout = Layout { x: -size, y: -size, cell_width: size, cell_height: size, columns: 2, rows: 2 }
  scene = Scene.new([grid_of(layout, [0.0, 4.0, 8.0, 20.0])])
  expect scene.reading_at(0, 0) == :water(8.0)
  expect scene.reading_at(Int.min_value(), Int.min_value()) == :uncovered
  expect scene.reading_at(Int.max_value(), Int.max_value()) == :uncovered

  level = each(F32(0.1), F32.max_value(), F32.min_value())
  calm = Scene.new([Grid.new(layout, [level; 4], [false; 4])])
  expect calm.reading_at(12345, -1) == :water(level)
}

test "a grid can reach either end of the numbers, with a cell as large as they allow" {
  (least, most) = (Int.min_value(), Int.max_value())
  low = Layout { x: least, y: least, cell_width: most, cell_height: most, columns: 1, rows: 1 }
  scene = Scene.new([grid_of(low, [1.0]), grid_of(Layout { ..low, x: 0, y: 0 }, [2.0])])
  expect scene.reading_at(least, least) == :water(1.0)
  expect scene.reading_at(-2, -2) == :water(1.0)
  expect scene.reading_at(-1, -1) == :uncovered
  expect scene.reading_at(most - 1, most - 1) == :water(2.0)
  expect scene.reading_at(most, most - 1) == :uncovered
}

test "a dry neighbor is left out, and isn't water of height zero or of what it stores" {
  scene = Scene.new([grid_of(bay_layout, [0.0, 4.0, 8.0, none])])
  expect scene.reading_at(3, 3) == :water(2.4)
  expect scene.reading_at(6, 3) == :water(4.0)
  expect scene.reading_at(4, 4) == :dry

  pond = Scene.new([grid_of(bay_layout, [none, none, none, 20.0])])
  expect pond.reading_at(4, 4) == :water(20.0)
}

test "a neighbor that a finer grid hides is left out, whether that grid is wet or dry" {
  scene = Scene.new([bay(), if each(true, false) { marina() } else { dry_marina() }])
  expect scene.reading_at(3, 3) == :water(2.4)
  expect scene.reading_at(6, 3) == :water(4.0)
}

// The rest of the bay's last cell, if there is any, is the unit at (7, 7).
test "several grids can hide a neighbor together, but one unit of its own keeps it in the blend" {
  left = Layout { x: 4, y: 4, cell_width: 3, cell_height: 4, columns: 1, rows: 1 }
  right = Layout { x: 7, y: 4, cell_width: 1, cell_height: 3, columns: 1, rows: 1 }
  partly = Scene.new([bay(), grid_of(left, [1.0]), grid_of(right, [1.0])])
  expect partly.reading_at(3, 3) == :water(3.5)

  taller = Layout { ..right, cell_height: 4 }
  wholly = Scene.new([bay(), grid_of(left, [1.0]), grid_of(taller, [1.0])])
  expect wholly.reading_at(3, 3) == :water(2.4)
}

test "where equally fine grids overlap, the later one hides the other's cell" {
  (west, east) = (row_of(0, 100, [0.5, 1.5]), row_of(100, 100, [1.5, 2.5]))
  east_later = Scene.new([west, east])
  expect east_later.reading_at(75, 50) == :water(0.5)
  expect east_later.reading_at(100, 50) == :water(1.5)

  west_later = Scene.new([east, west])
  expect west_later.reading_at(75, 50) == :water(0.75)
  expect west_later.reading_at(100, 50) == :water(1.0)
}

const basin = Layout { x: 0, y: 0, cell_width: 100, cell_height: 100, columns: 2, rows: 2 }

test "a reading leaves out water that's behind a diagonal wall" {
  falling = Scene.new([grid_of(basin, [0.0, none, none, 10.0])])
  expect falling.reading_at(99, 99) == :water(0.0)
  expect falling.reading_at(75, 75) == :water(0.0)
  expect falling.reading_at(100, 100) == :water(10.0)

  rising = Scene.new([grid_of(basin, [none, 2.0, 6.0, none])])
  expect rising.reading_at(100, 99) == :water(2.0)
  expect rising.reading_at(99, 100) == :water(6.0)
}

test "one wet neighbor joins the opposite cell to the reading" {
  cells: [F32?; 4] = each([0.0, 1.0, none, 10.0], [0.0, none, 1.0, 10.0])
  expect Scene.new([grid_of(basin, cells)]).reading_at(75, 75) == :water(1.0)
}

test "at a center or an edge, a reading blends only along the other axis" {
  dry_east = Scene.new([grid_of(basin, [0.0, none, 8.0, 20.0])])
  dry_south = Scene.new([grid_of(basin, [0.0, 4.0, none, 20.0])])
  edge_or_center = each(25, 50)
  expect dry_east.reading_at(edge_or_center, 75) == :water(2.0)
  expect dry_east.reading_at(75, edge_or_center) == :water(0.0)
  expect dry_east.reading_at(175, 125) == :water(20.0)
  expect dry_south.reading_at(75, edge_or_center) == :water(1.0)
  expect dry_south.reading_at(edge_or_center, 75) == :water(0.0)
}

test "hidden cells make a wall too, but one that's partly hidden doesn't" {
  cover: F32? = each(some(F32(7.0)), none)
  halves = Layout { ..basin, cell_width: 50, rows: 1 }
  east = grid_of(Layout { ..halves, x: 100 }, [cover, cover])
  south = grid_of(Layout { ..halves, y: 100 }, [cover, cover])
  water = grid_of(basin, [0.0, 4.0, 8.0, 10.0])
  expect Scene.new([water, east, south]).reading_at(75, 75) == :water(0.0)

  shore = grid_of(basin, [0.0, 4.0, none, 10.0])
  expect Scene.new([shore, east]).reading_at(75, 75) == :water(0.0)

  half_south = grid_of(Layout { ..halves, y: 100, columns: 1 }, [cover])
  expect Scene.new([water, east, half_south]).reading_at(75, 75) == :water(F32(34.0 / 13.0))
}

// This has a pixel for each unit that `any_grids` can cover, and some beyond.
const everywhere = Viewport { x: -13, y: -13, width: 37, height: 37, columns: 37, rows: 37 }

test "every point reads as the model says, and is water just where a picture is" (seed: u64) {
  var rng = random.new(seed)
  expect_readings(any_grids(edit rng), everywhere)
}

test "level water reads exactly its level" (seed: u64, level: F32) {
  if not level.is_finite() { return }

  var rng = random.new(seed)
  var grids = any_grids(edit rng)
  for edit raw in grids { raw.heights.fill(level) }

  scene = scene_of(grids)
  for y in everywhere.y..everywhere.y + everywhere.height {
    for x in everywhere.x..everywhere.x + everywhere.width {
      if scene.reading_at(x, y) is :water(height) { expect height == level }
    }
  }
}
