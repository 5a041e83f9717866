// A set of grids, with the ground already divided among them.

part sources

import ./grid { Grid }
import ./span { Span }
import ./stepping { Walk }
import ./stretches { Footprint, Stretch }
import ./tiles { Tile, divide_ground }
import ./viewport { Frame, Viewport, ViewportError }

// Ownership doesn't depend on the viewport, so one scene serves any number of pictures.
pub type Scene { pub readonly grids: List<Grid>, tiles: List<Tile> }

// The grids can come in any order, and needn't line up or lie inside each other.
pub fn Scene.new(take grids: List<Grid>) -> Scene {
  tiles = divide_ground(List.filled_by(grids.size, i => footprint(i, grids[i])))
  Scene { grids, tiles }
}

fn footprint(position: Size, grid: Grid) -> Footprint {
  cell_area = i128(grid.x.cell_size) * grid.y.cell_size
  Footprint { grid: position, cell_area, x: grid.x.ground, y: grid.y.ground }
}

// Says which grid owns each stretch of the ground between y and y + 1, in order of x.
pub fn Scene.stretches(self, y: Int) -> List<Stretch> {
  @tiles.filter(tile => tile.y.has(y)).map(tile => tile.stretch()).sorted_by(each => each.x.start)
}
