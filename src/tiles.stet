// Divides all the ground among the grids. Ownership only changes at a grid's edges, so the work
// depends on how many grids there are, and not on how many cells.

part proofs/tiles

import ./span { Span }
import ./stretches { Footprint, Stretch, are_in_order, divide_row, hold }

// A stretch that's the same in a run of rows. Tiles never overlap.
pub data Tile { grid: Size, x: Span, y: Span }

pub fn divide_ground(footprints: [Footprint]) -> List<Tile> {
  proved require every footprint in footprints { footprint.y.start < footprint.y.end }

  // No point goes to a grid that doesn't cover it, or to a coarse one where a finer one does.
  claim every tile in result { is_owned(tile, footprints) }

  // No covered point is left out, or handed out twice.
  claim cover_below(result, footprints, Int.max_value())
  claim are_apart(result)

  if footprints.is_empty() { return [] }

  var edges = footprints.flat_map(footprint => [footprint.y.start, footprint.y.end])
  edges.sort()
  edges.dedup()
  prove every footprint in footprints {
    edges.has(footprint.y.start) and edges.has(footprint.y.end)
  }

  prove every j in 0..edges.size {
    every i in 0..j { edges[i] < edges[j] }
  }

  prove every footprint in footprints {
    edges[0] <= footprint.y.start and footprint.y.end <= edges[edges.size - 1]
  }

  var waiting = footprints.sorted_by(footprint => footprint.y.start).reversed()
  var crossing = List<Footprint>(), tiling = Tiling {}

  for i in 1..edges.size {
    invariant is_swept(footprints, waiting, crossing, edges[i - 1])

    // The ground before these rows is divided as the claims say, and none from there on is.
    invariant tiling.ends_at(edges[i - 1]) and are_apart(tiling.tiles)
    invariant cover_below(tiling.tiles, footprints, edges[i - 1])

    rows = Span { start: edges[i - 1], end: edges[i] }
    advance(edit waiting, edit crossing, rows.start, proof_only(footprints))
    prove is_swept(footprints, waiting, crossing, rows.end)
    spec before = tiling.tiles
    stretches = divide_row(crossing)
    prove every stretch in stretches {
      is_owned(Tile { grid: stretch.grid, x: stretch.x, y: rows }, footprints)
    }

    tiling.add_rows(rows, stretches)
    prove every x: Int {
      every y: Int {
        if have(before, x, y) { have(tiling.tiles, x, y) }
      }
    }

    prove every x: Int {
      every y in rows.start..rows.end {
        if hold(stretches, x) { have(tiling.tiles, x, y) }
      }
    }
  }

  tiling.tiles
}

// Moves the sweep up to y, so that `crossing` has just the grids that cross that row.
fn advance(
  edit waiting: List<Footprint>,
  edit crossing: List<Footprint>,
  y: Int,
  footprints: ProofOnly<List<Footprint>>,
) {
  proved require is_swept(footprints, waiting, crossing, y)
  proved require every footprint in footprints { footprint.y.start < footprint.y.end }
  claim is_swept(footprints, waiting, crossing, y)
  claim every each in waiting { each.y.start > y }
  claim every each in crossing { each.y.end > y }

  crossing.retain(footprint => footprint.y.end > y)
  while waiting.last() is some(next) and next.y.start == y {
    crossing.insert(crossing.partition_point(other => other.x.start < next.x.start), next)
    _ = waiting.pop()
  }
}

// `growing` has the positions of the tiles that reach the latest row, in order of x.
type Tiling { tiles: List<Tile> = [], growing: List<Size> = [] }

// Adds the next run of rows. A stretch that hasn't changed makes its tile taller, so one grid's
// edge doesn't cut up the others beside it.
fn Tiling.add_rows(edit self, rows: Span, stretches: [Stretch]) {
  proved require rows.start < rows.end and @ends_at(rows.start) and are_apart(@tiles)
  proved require are_in_order(stretches, Int.max_value())
  claim @ends_at(rows.end) and are_apart(@tiles)
  claim is_grown(@tiles, old @tiles, rows, stretches)

  // Each stretch is in a tile.
  claim @growing.size == stretches.size and every k, stretch in stretches {
    @tiles[@growing[k]].x == stretch.x and @tiles[@growing[k]].y.start <= rows.start
  }

  previous = replace(edit @growing, [])
  @growing.reserve(stretches.size)

  var at = 0
  for done, stretch in stretches {
    invariant is_grown(@tiles, old @tiles, rows, stretches)
    invariant every tile in @tiles {
      tile.y.end <= rows.start or (done > 0 and tile.x.end <= stretches[done - 1].x.end)
    }

    invariant @growing.size == done and every k in 0..done {
      @tiles[@growing[k]].x == stretches[k].x and @tiles[@growing[k]].y.start <= rows.start
    }

    while at < previous.size and @tiles[previous[at]].x.start < stretch.x.start { at += 1 }

    if previous.get(at) is some(index) and @tiles[index].stretch() == stretch {
      @tiles[index].y.end = rows.end
      @growing.push(index)
    } else {
      @growing.push(@tiles.size)
      @tiles.push(Tile { grid: stretch.grid, x: stretch.x, y: rows })
    }
  }
}

pub fn Tile.stretch(self) -> Stretch { Stretch { grid: @grid, x: @x } }

// Returns whether the tile has some ground in a rectangle.
pub fn Tile.meets(self, x: Span, y: Span) -> Bool {
  not @x.overlap(x).is_empty() and not @y.overlap(y).is_empty()
}

pub spec fn covers(footprint: Footprint, x: Int, y: Int) -> Bool {
  footprint.x.start <= x < footprint.x.end and footprint.y.start <= y < footprint.y.end
}

pub spec fn is_finest_at(grid: Int, x: Int, y: Int, footprints: [Footprint]) -> Bool {
  any owner in footprints {
    owner.grid == grid and covers(owner, x, y) and every other in footprints {
      if covers(other, x, y) {
        owner.cell_area < other.cell_area
          or (owner.cell_area == other.cell_area and grid >= other.grid)
      }
    }
  }
}

pub spec fn Tile.holds(self, x: Int, y: Int) -> Bool {
  @x.start <= x < @x.end and @y.start <= y < @y.end
}

pub spec fn is_owned(tile: Tile, footprints: [Footprint]) -> Bool {
  tile.x.start < tile.x.end and tile.y.start < tile.y.end and every x in tile.x.start..tile.x.end {
    every y in tile.y.start..tile.y.end { is_finest_at(tile.grid, x, y, footprints) }
  }
}

pub spec fn have(tiles: [Tile], x: Int, y: Int) -> Bool {
  any tile in tiles { tile.holds(x, y) }
}

pub spec fn cover_below(tiles: [Tile], footprints: [Footprint], limit: Int) -> Bool {
  every footprint in footprints {
    every x in footprint.x.start..footprint.x.end {
      every y in footprint.y.start..min(footprint.y.end, limit) { have(tiles, x, y) }
    }
  }
}

pub spec fn are_apart(tiles: [Tile]) -> Bool {
  every i, a in tiles {
    every j, b in tiles {
      i == j
        or a.x.end <= b.x.start
        or b.x.end <= a.x.start
        or a.y.end <= b.y.start
        or b.y.end <= a.y.start
    }
  }
}
