// Divides all the ground among the grids. Ownership only changes at a grid's edges, so the work
// depends on how many grids there are, and not on how many cells.

import ./span { Span }
import ./stretches { Footprint, Stretch, divide_row }

// A stretch that's the same in a run of rows. Tiles never overlap.
pub data Tile { grid: Size, x: Span, y: Span }

pub fn divide_ground(footprints: [Footprint]) -> List<Tile> {
  var edges = footprints.flat_map(footprint => [footprint.y.start, footprint.y.end])
  edges.sort()
  edges.dedup()

  var waiting = footprints.sorted_by(footprint => footprint.y.start).reversed()
  var crossing = List<Footprint>(), tiling = Tiling {}

  for i in 1..edges.size {
    band = Span { start: edges[i - 1], end: edges[i] }
    crossing.retain(footprint => footprint.y.end > band.start)
    while waiting.last() is some(next) and next.y.start == band.start {
      crossing.insert(crossing.partition_point(other => other.x.start < next.x.start), next)
      _ = waiting.pop()
    }

    tiling.add_band(band, divide_row(crossing))
  }

  tiling.tiles
}

// `growing` has the positions of the tiles that reach the latest band, in order of x.
type Tiling { tiles: List<Tile> = [], growing: List<Size> = [] }

// Adds the next run of rows. A stretch that hasn't changed makes its tile taller, so one grid's
// edge doesn't cut up the others beside it.
fn Tiling.add_band(edit self, band: Span, stretches: [Stretch]) {
  previous = replace(edit @growing, [])
  @growing.reserve(stretches.size)

  var at = 0
  for stretch in stretches {
    while at < previous.size and @tiles[previous[at]].x.start < stretch.x.start { at += 1 }

    if previous.get(at) is some(index) and @tiles[index].stretch() == stretch {
      @tiles[index].y.end = band.end
      @growing.push(index)
    } else {
      @growing.push(@tiles.size)
      @tiles.push(Tile { grid: stretch.grid, x: stretch.x, y: band })
    }
  }
}

pub fn Tile.stretch(self) -> Stretch { Stretch { grid: @grid, x: @x } }
