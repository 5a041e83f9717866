// A set of grids, with the ground already divided among them.

part sources

import ./average
import ./grid { Grid }
import ./peak
import ./picture { Picture, uncovered_mark }
import ./rules { covers, owns }
import ./span { Span }
import ./stepping { Walk }
import ./stretches { Footprint, Stretch, are_in_order, hold }
import ./strips { rows_per_strip }
import ./tiles { Tile, are_apart, divide_ground, have }
import ./viewport { Frame, Viewport, ViewportError }

// Ownership doesn't depend on the viewport, so one scene serves any number of pictures.
pub type Scene { pub readonly grids: List<Grid>, tiles: List<Tile> }
  // Each covered point is in exactly one tile, which belongs to the finest grid over it.
  claim every tile in @tiles { is_tile_of(@grids, tile) }
  claim every grid in @grids {
    every x: Int {
      every y: Int {
        if covers(grid.layout, x, y) { have(@tiles, x, y) }
      }
    }
  }
  claim are_apart(@tiles)

spec fn is_tile_of(grids: [Grid], tile: Tile) -> Bool {
  tile.x.start < tile.x.end and tile.y.start < tile.y.end and every x in tile.x.start..tile.x.end {
    every y in tile.y.start..tile.y.end { owns(grids, tile.grid, x, y) }
  }
}

// The grids can come in any order, and needn't line up or lie inside each other.
pub fn Scene.new(take grids: List<Grid>) -> Scene {
  claim identical(result.grids, old grids)

  tiles = divide_ground(List.filled_by(grids.size, i => footprint(i, grids[i])))
  Scene { grids, tiles }
}

fn footprint(position: Size, grid: Grid) -> Footprint {
  cell_area = i128(grid.x.cell_size) * grid.y.cell_size
  Footprint { grid: position, cell_area, x: grid.x.ground, y: grid.y.ground }
}

// Says which grid owns each stretch of the ground between y and y + 1, in order of x.
pub fn Scene.stretches(self, y: Int) -> List<Stretch> {
  claim every stretch in result {
    every x in stretch.x.start..stretch.x.end { owns(@grids, stretch.grid, x, y) }
  }

  claim every grid in @grids {
    every x: Int {
      if covers(grid.layout, x, y) { hold(result, x) }
    }
  }

  claim are_in_order(result, Int.max_value())

  @tiles.filter(tile => tile.y.has(y)).map(tile => tile.stretch()).sorted_by(each => each.x.start)
}

pub type Mode = average | peak

// Paints a picture, on all cores. The result doesn't depend on how many there are.
pub fn Scene.paint(self, view: Viewport, mode: Mode) -> Picture fails ViewportError {
  all_strips = strips.cut(Frame.new(view), @tiles)
  strip_size = min(rows_per_strip, view.rows) * view.columns

  var heights = List.filled(view.columns * view.rows, uncovered_mark)
  heights.parallel_chunks(strip_size, (start, edit pixels) => {
    strip = all_strips[start / strip_size]
    match mode {
      :average => average.paint(strip, @grids, edit pixels)
      :peak => peak.paint(strip, @grids, edit pixels)
    }
  })

  Picture.new(view.columns, view.rows, heights)
}
