// Why a walk finds the right cells.

part of stepping

// Where a cell starts, in ticks from the viewport's edge.
spec fn edge(cells: CellAxis, axis: PixelAxis, cell: Int) -> Int {
  (cells.ground.start + cell * cells.cell_size - axis.ground.start) * axis.count
}

// The owned part of a pixel goes from tick `from` to tick `to`. A reach is right if its first and
// last cells hold those ends, since the cells' edges are in order.
proof fn reach_from_edges(
  reach: Reach,
  cell_ticks: Int,
  cells: CellAxis,
  owned: Span,
  axis: PixelAxis,
  pixel: Int,
  from: Int,
  to: Int,
) {
  spec size = axis.ground.end - axis.ground.start

  require from
    == max((max(owned.start, axis.ground.start) - axis.ground.start) * axis.count, pixel * size)
  require to
    == min((min(owned.end, axis.ground.end) - axis.ground.start) * axis.count, (pixel + 1) * size)
  require from < to and reach.first <= reach.last
  require edge(cells, axis, reach.first) <= from < edge(cells, axis, reach.first + 1)
  require edge(cells, axis, reach.last) < to <= edge(cells, axis, reach.last + 1)
  require reach.head == min(to, edge(cells, axis, reach.first + 1)) - from
  require reach.tail
    == if reach.first == reach.last { 0 } else { to - edge(cells, axis, reach.last) }
  require reach.last <= reach.first + 1 or cell_ticks == cells.cell_size * axis.count

  claim is_reach(reach, cell_ticks, cells, owned, axis, pixel)

  prove every cell: Int {
    ticks_under(cells, owned, axis, pixel, cell)
      == min(to, edge(cells, axis, cell + 1)) - max(from, edge(cells, axis, cell))
  }

  prove every cell: Int {
    if cell < reach.first { edge(cells, axis, cell + 1) <= from }
  }

  prove every cell: Int {
    if cell < reach.last { edge(cells, axis, cell + 1) < to }
  }
}

// For a wanted pixel, the cells under it are those in its reach, and there are none if it has none.
pub proof fn cells_in_walk(
  walk: Walk,
  cells: CellAxis,
  owned: Span,
  axis: PixelAxis,
  wanted: Span,
  pixel: Int,
) {
  require walk.is_over(cells, owned, axis, wanted), wanted.start <= pixel < wanted.end
  claim every cell: Int {
    (ticks_under(cells, owned, axis, pixel, cell) > 0)
      == walk.has_cell(pixel - walk.first_pixel, cell)
  }
}

pub spec fn Walk.has_cell(self, i: Int, cell: Int) -> Bool {
  0 <= i < @reaches.size and @reaches[i].first <= cell <= @reaches[i].last
}
