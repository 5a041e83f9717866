// A set of grids, with the ground already divided among them.

part sources

import ./average
import ./grid { Grid }
import ./peak
import ./picture { Picture, uncovered_mark }
import ./span { Span }
import ./stepping { Walk }
import ./stretches { Footprint, Stretch }
import ./strips { rows_per_strip }
import ./tiles { Tile, divide_ground }
import ./viewport { Frame, Viewport, ViewportError }

// Ownership doesn't depend on the viewport, so one scene serves any number of pictures.
pub type Scene { pub readonly grids: List<Grid>, tiles: List<Tile> }

// The grids can come in any order, and needn't line up or lie inside each other.
pub fn Scene.new(take grids: List<Grid>) -> Scene {
  tiles = divide_ground(List.filled_by(grids.size, i => footprint(i, grids[i])))
  Scene { grids, tiles }
}

fn footprint(position: Size, grid: Grid) -> Footprint {
  cell_area = i128(grid.x.cell_size) * grid.y.cell_size
  Footprint { grid: position, cell_area, x: grid.x.ground, y: grid.y.ground }
}

// Says which grid owns each stretch of the ground between y and y + 1, in order of x.
pub fn Scene.stretches(self, y: Int) -> List<Stretch> {
  @tiles.filter(tile => tile.y.has(y)).map(tile => tile.stretch()).sorted_by(each => each.x.start)
}

pub type Mode = average | peak

// Paints a picture, on all cores. The result doesn't depend on how many there are.
pub fn Scene.paint(self, view: Viewport, mode: Mode) -> Picture fails ViewportError {
  all_strips = strips.cut(Frame.new(view), @tiles)
  strip_size = min(rows_per_strip, view.rows) * view.columns

  var heights = List.filled(view.columns * view.rows, uncovered_mark)
  heights.parallel_chunks(strip_size, (start, edit pixels) => {
    strip = all_strips[start / strip_size]
    match mode {
      :average => average.paint(strip, @grids, edit pixels)
      :peak => peak.paint(strip, @grids, edit pixels)
    }
  })

  Picture.new(view.columns, view.rows, heights)
}
