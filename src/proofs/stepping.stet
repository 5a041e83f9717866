// Why a walk finds the right cells.

part of stepping

// Where a cell starts, in ticks from the viewport's edge.
spec fn edge(cells: CellAxis, axis: PixelAxis, cell: Int) -> Int {
  (cells.ground.start + cell * cells.cell_size - axis.ground.start) * axis.count
}

// The cell that a tick is in.
spec fn cell_at(cells: CellAxis, axis: PixelAxis, tick: Int) -> Int {
  opaque

  claim edge(cells, axis, result) <= tick < edge(cells, axis, result + 1)

  (tick - edge(cells, axis, 0)).floor_div(cells.cell_size * axis.count)
}

// Where the owned part of a pixel starts and ends.
spec fn first_tick(owned: Span, axis: PixelAxis, pixel: Int) -> Int {
  size = axis.ground.end - axis.ground.start
  max((max(owned.start, axis.ground.start) - axis.ground.start) * axis.count, pixel * size)
}

spec fn end_tick(owned: Span, axis: PixelAxis, pixel: Int) -> Int {
  size = axis.ground.end - axis.ground.start
  min((min(owned.end, axis.ground.end) - axis.ground.start) * axis.count, (pixel + 1) * size)
}

proof fn ticks_from_edges(cells: CellAxis, owned: Span, axis: PixelAxis, pixel: Int, cell: Int) {
  claim ticks_under(cells, owned, axis, pixel, cell)
    == min(end_tick(owned, axis, pixel), edge(cells, axis, cell + 1))
      - max(first_tick(owned, axis, pixel), edge(cells, axis, cell))
}

proof fn edges_are_in_order(cells: CellAxis, axis: PixelAxis, a: Int, b: Int) {
  claim (a < b) == (edge(cells, axis, a) < edge(cells, axis, b))
  claim (a < b) == (edge(cells, axis, a + 1) <= edge(cells, axis, b))
  claim (b < a) == (edge(cells, axis, b + 1) <= edge(cells, axis, a))
}

// A step has found the right cells if they hold the two ends of the pixel's owned part.
proof fn run_from_edges(
  cells: CellAxis,
  owned: Span,
  axis: PixelAxis,
  pixel: Int,
  first: Int,
  last: Int,
) {
  spec from = first_tick(owned, axis, pixel)
  spec to = end_tick(owned, axis, pixel)

  require from < to
  require edge(cells, axis, first) <= from < edge(cells, axis, first + 1)
  require edge(cells, axis, last) < to <= edge(cells, axis, last + 1)

  claim run_under(cells, owned, axis, pixel) == Run {
    first,
    last,
    head: min(to, edge(cells, axis, first + 1)) - from,
    tail: if first == last { 0 } else { to - edge(cells, axis, last) },
    whole: min(cells.cell_size, axis.ground.end - axis.ground.start) * axis.count,
  }

  edges_are_in_order(cells, axis, first, cell_at(cells, axis, from))
  edges_are_in_order(cells, axis, last, cell_at(cells, axis, to - 1))
  edges_are_in_order(cells, axis, first, last)
  ticks_from_edges(cells, owned, axis, pixel, first)
  ticks_from_edges(cells, owned, axis, pixel, last)
}

// A run has just the cells whose owned parts lie under its pixel, and says how much each covers.
pub proof fn cell_in_run(cells: CellAxis, owned: Span, axis: PixelAxis, pixel: Int, cell: Int) {
  spec run = run_under(cells, owned, axis, pixel)
  spec ticks = ticks_under(cells, owned, axis, pixel, cell)

  require axis.ticks_between(pixel, owned.start, owned.end) > 0

  claim run.first <= run.last
  claim (run.first <= cell <= run.last) == (ticks > 0)
  claim if ticks > 0 { run.ticks_of(cell) == ticks }

  prove run.first == cell_at(cells, axis, first_tick(owned, axis, pixel))
  edges_are_in_order(cells, axis, run.first, cell)
  edges_are_in_order(cells, axis, run.last, cell)
  ticks_from_edges(cells, owned, axis, pixel, cell)
}

// For a wanted pixel, the cells under it are those in its reach, and there are none if it has none.
pub proof fn cells_in_walk(
  walk: Walk,
  cells: CellAxis,
  owned: Span,
  axis: PixelAxis,
  wanted: Span,
  pixel: Int,
) {
  require walk.is_over(cells, owned, axis, wanted), wanted.start <= pixel < wanted.end
  claim every cell: Int {
    (ticks_under(cells, owned, axis, pixel, cell) > 0)
      == walk.has_cell(pixel - walk.first_pixel, cell)
  } by {
    if axis.ticks_between(pixel, owned.start, owned.end) > 0 {
      cell_in_run(cells, owned, axis, pixel, cell)
    }
  }
}

pub spec fn Walk.has_cell(self, i: Int, cell: Int) -> Bool {
  0 <= i < @reaches.size and @reaches[i].first <= cell <= @reaches[i].last
}

pub proof fn reaches_have_cells(
  walk: Walk,
  cells: CellAxis,
  owned: Span,
  axis: PixelAxis,
  wanted: Span,
) {
  require walk.is_over(cells, owned, axis, wanted)
  claim every i, reach in walk.reaches { reach.first <= reach.last } by {
    cell_in_run(cells, owned, axis, walk.first_pixel + i, 0)
  }
}

// A run of ground that a grid covers has only cells that the grid has.
pub proof fn run_is_inside(cells: CellAxis, count: Int, owned: Span, axis: PixelAxis, pixel: Int) {
  spec run = run_under(cells, owned, axis, pixel)

  require cells.ground.start <= owned.start,
    owned.end <= cells.ground.start + count * cells.cell_size
  require axis.ticks_between(pixel, owned.start, owned.end) > 0

  claim 0 <= run.first <= run.last < count

  cell_in_run(cells, owned, axis, pixel, run.last)
}
