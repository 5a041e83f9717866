// A set of grids, with the ground already divided among them.

part gauge, laws, sources, proofs/gauge, proofs/laws, proofs/scene

import ./average
import ./grid { CellAxis, Grid, dry_mark }
import ./mean { Measure, column_sum, columns_sum, is_shown, mean_of, tile_sum, total, waterless }
import ./peak { Direction, is_extreme_of }
import ./picture { Picture, Pixel, pixel_of, uncovered_mark }
import ./plan { Plan }
import ./proofs/under { Place, are_tiles_of, is_under, is_under_any, under_is_contributing }
import ./rules {
  Cell, Spot, contributes, covers, is_among_blended, is_blended, is_hidden, is_in, is_like_its_cell,
  is_near, is_own_cell, is_peak, is_trough, is_water_near, owns, water_in,
}
import ./span { Span }
import ./stepping { Run, Walk, cell_in_run, cells_in_walk, run_is_inside, run_under }
import ./stretches { Footprint, Stretch, are_in_order, hold }
import ./strips { Strip, shows_in }
import ./tiles { Tile, are_apart, divide_ground }
import ./viewport { Axes, Viewport, ViewportError, is_valid }

// Ownership doesn't depend on the viewport, so one scene serves any number of pictures.
pub type Scene { pub readonly grids: List<Grid>, internal readonly tiles: List<Tile> }
  // Each covered point is in exactly one tile, which belongs to the finest grid over it.
  claim are_tiles_of(@grids, @tiles) and are_apart(@tiles)

// The grids can come in any order, and needn't line up or lie inside each other.
pub fn Scene.new(take grids: List<Grid>) -> Scene {
  claim identical(result.grids, old grids)
  claim never panics

  // The tiles depend only on the grids' layouts.
  claim result.tiles == divide_ground(footprints_of(old grids))

  tiles = divide_ground(footprints_of(grids))
  Scene { grids, tiles }
}

fn footprints_of(grids: [Grid]) -> List<Footprint> {
  List.filled_by(grids.size, i => footprint(i, grids[i]))
}

fn footprint(position: Size, grid: Grid) -> Footprint {
  cell_area = i128(grid.x.cell_size) * grid.y.cell_size
  Footprint { grid: position, cell_area, x: grid.x.ground, y: grid.y.ground }
}

// Says which grid owns each stretch of the ground between y and y + 1, in order of x.
pub fn Scene.stretches(self, y: Int) -> List<Stretch> {
  claim every stretch in result {
    every x in stretch.x.start..stretch.x.end { owns(@grids, stretch.grid, x, y) }
  }

  claim every grid in @grids {
    every x: Int {
      if covers(grid.layout, x, y) { hold(result, x) }
    }
  }

  claim are_in_order(result, Int.max_value())

  @tiles.filter(tile => tile.y.has(y)).map(tile => tile.stretch()).sorted_by(each => each.x.start)
}

pub type Mode = average | peak | trough

// Paints a picture, on all cores. The result doesn't depend on how many there are.
pub fn Scene.paint(self, view: Viewport, mode: Mode) -> Picture fails ViewportError {
  claim succeeds == is_valid(view)
  claim if succeeds { result.columns == view.columns and result.rows == view.rows }

  // Each pixel is exactly the greatest wet height among the cells that contribute to it.
  claim if succeeds and mode is :peak {
    every row in 0..view.rows {
      every column in 0..view.columns {
        is_peak(result.at(column, row), @grids, Spot { view, column, row })
      }
    }
  }

  // Each pixel is exactly the least.
  claim if succeeds and mode is :trough {
    every row in 0..view.rows {
      every column in 0..view.columns {
        is_trough(result.at(column, row), @grids, Spot { view, column, row })
      }
    }
  }

  // Each pixel is just what the formula for an average gives.
  claim if succeeds and mode is :average {
    every row in 0..view.rows {
      every column in 0..view.columns {
        place = Place { axes: Axes.new(view), column, row }
        identical(result.heights[row * view.columns + column], mean_of(@grids, @tiles, place))
      }
    }
  }

  axes = Axes.new(view)
  plan = Plan.new(axes, @grids, @tiles)
  var heights = List.filled(view.columns * view.rows, uncovered_mark)

  plan.each_strip(edit heights, (turn, strip, edit pixels) => {
    invariant is_painted_up_to(heights, self, plan, mode, turn)

    match mode {
      :average => average.paint(strip, @grids, edit pixels)
      :peak => peak.paint(strip, @grids, :up, edit pixels)
      :trough => peak.paint(strip, @grids, :down, edit pixels)
    }

    prove every at, pixel in pixels {
      is_finished(pixel, self, axes, mode, strip.rows.start * axes.x.count + at)
    } by {
      strip_finishes(pixel, self, axes, mode, strip, at)
    }
  })

  proof finished_picture(heights, self, axes, view, mode)
  Picture.new(view.columns, view.rows, heights)
}
