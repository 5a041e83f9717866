// What must never happen to a picture or a reading, whatever formula it's worked out by.

part of scene

// Nothing that `at` can't see makes pictures differ, and all that it can see does.
pub proof fn pictures_are_equal_just_when_their_pixels_are(a: Picture, b: Picture) {
  spec are_alike = a.columns == b.columns and a.rows == b.rows and every row in 0..a.rows {
    every column in 0..a.columns { agree_at(a, b, column, row) }
  }

  claim (a == b) == are_alike

  prove every at in 0..a.heights.size {
    if are_alike { pixel_of(a.heights[at]) == pixel_of(b.heights[at]) }
  } by {
    prove agree_at(a, b, at % a.columns, at / a.columns)
  }
}

spec fn agree_at(a: Picture, b: Picture, column: Int, row: Int) -> Bool {
  opaque

  require 0 <= column < min(a.columns, b.columns), 0 <= row < min(a.rows, b.rows)

  a.at(column, row) == b.at(column, row)
}

// Two identical paintings never seem to differ.
pub proof fn painting_again_gives_an_equal_picture(scene: Scene, view: Viewport, mode: Mode) {
  claim if scene.paint(view, mode) returns first and scene.paint(view, mode) returns second {
    first == second
  }
}

// Dry land never turns into water, of height zero or any other. Nor does a coarse cell's water show
// through a finer grid that's dry.
pub proof fn no_water_comes_from_nowhere(scene: Scene, view: Viewport, column: Int, row: Int) {
  spec spot = Spot { view, column, row }

  require is_valid(view), 0 <= column < view.columns, 0 <= row < view.rows
  require every cell: Cell {
    if contributes(scene.grids, cell, spot) { water_in(scene.grids, cell) is none }
  }

  claim if scene.paint(view, :average) returns picture {
    picture.at(column, row)
      == if any cell: Cell { contributes(scene.grids, cell, spot) } {
        Pixel.dry
      } else {
        Pixel.uncovered
      }
  }

  place = Place { axes: Axes.new(view), column, row }
  prove every cell: Cell {
    is_under_any(scene.grids, scene.tiles, cell, place) == contributes(scene.grids, cell, spot)
  } by {
    under_is_contributing(scene.grids, scene.tiles, cell, place, spot)
  }

  dry_mean(scene, place)
}

// No change to a cell can alter a pixel that it doesn't contribute to. So a coarse cell has no say
// where a finer grid covers it, and the cells that `sources` lists are all that made a pixel.
pub proof fn other_cells_have_no_say(
  a: List<Grid>,
  b: List<Grid>,
  view: Viewport,
  column: Int,
  row: Int,
) {
  spec spot = Spot { view, column, row }

  require is_valid(view), 0 <= column < view.columns, 0 <= row < view.rows
  require a.size == b.size, every i, grid in a { grid.layout == b[i].layout }
  require every cell: Cell {
    if contributes(a, cell, spot) { identical(water_in(a, cell), water_in(b, cell)) }
  }

  claim if Scene.new(a) returns one and Scene.new(b) returns other {
    if one.paint(view, :average) returns first and other.paint(view, :average) returns second {
      identical(first.at(column, row), second.at(column, row))
    }
  }

  if Scene.new(a) returns one and Scene.new(b) returns other {
    place = Place { axes: Axes.new(view), column, row }
    prove every cell: Cell {
      is_under_any(a, one.tiles, cell, place) == contributes(a, cell, spot)
    } by {
      under_is_contributing(a, one.tiles, cell, place, spot)
    }

    prove every i, grid in a { grid.x == b[i].x and grid.y == b[i].y }
    prove footprints_of(a) == footprints_of(b)
    same_mean(one, other, place)
  }
}

// A gauge never disagrees with a picture of its unit of ground about whether there's water. An
// average is only proved to agree where there's none.
pub proof fn reading_agrees_with_picture(scene: Scene, x: Int, y: Int, mode: Mode) {
  spec view = Viewport { x, y, width: 1, height: 1, columns: 1, rows: 1 }

  require is_valid(view)

  claim if scene.paint(view, mode) returns picture {
    match scene.reading_at(x, y) {
      :water(_) => mode is :average or picture.at(0, 0) is :water(_)
      :dry => picture.at(0, 0) is :dry
      :uncovered => picture.at(0, 0) is :uncovered
    }
  }

  spot = Spot { view, column: 0, row: 0 }
  prove every cell: Cell {
    contributes(scene.grids, cell, spot) == is_own_cell(scene.grids, cell, x, y)
  }

  prove every a: Cell {
    every b: Cell {
      if is_own_cell(scene.grids, a, x, y) and is_own_cell(scene.grids, b, x, y) { a == b }
    }
  }

  if scene.reading_at(x, y) is not :water(_) { no_water_comes_from_nowhere(scene, view, 0, 0) }
}

// No water reaches a gauge through a corner. If none of the water near it shares a side with its
// own cell, it reads just that cell's height.
pub proof fn no_water_comes_through_a_corner(scene: Scene, own: Cell, x: Int, y: Int) {
  require Int.min_value() <= min(x, y), max(x, y) <= Int.max_value()
  require is_own_cell(scene.grids, own, x, y)
  require every cell: Cell {
    if (cell.column - own.column).abs() + (cell.row - own.row).abs() == 1 {
      not is_water_near(scene.grids, cell, x, y)
    }
  }

  claim if water_in(scene.grids, own) is some(height) { scene.reading_at(x, y) == :water(height) }

  prove every cell: Cell {
    if is_own_cell(scene.grids, cell, x, y) { cell == own }
  }

  prove every cell: Cell {
    if is_water_near(scene.grids, cell, x, y) {
      cell.grid == own.grid
        and (cell.column - own.column).abs() <= 1
        and (cell.row - own.row).abs() <= 1
    }
  } by {
    layout = scene.grids[own.grid].layout
    near_is_next(layout.cell_width, layout.columns, own.column, cell.column, x - layout.x)
    near_is_next(layout.cell_height, layout.rows, own.row, cell.row, y - layout.y)
  }

  // So the own cell is the only one that's blended.
  prove every cell: Cell {
    if is_blended(scene.grids, cell, x, y) { cell == own }
  }
}
