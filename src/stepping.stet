// Walks along a grid's cells and a picture's pixels together, in whole ticks, to find the cells
// under each pixel. The same walk enlarges cells and combines them, across and down.

part proofs/stepping

import ./grid { CellAxis }
import ./span { Span }
import ./viewport { PixelAxis }

// The cells from `first` to `last` lie under one pixel. The first covers `head` ticks of it and the
// last covers `tail`, while those between are whole. If there's only one cell, `tail` is 0.
pub data Reach { first: Int, last: Int, head: Int, tail: Int }

// The reaches of a run of pixels. It's refilled for each tile, to save allocating.
pub type Walk {
  pub readonly reaches: List<Reach> = [],
  pub readonly first_pixel: Int = 0,
  pub readonly cell_ticks: Int = 0,
}

pub fn Walk.new() -> Walk { Walk {} }

// Finds the reach of each of the `wanted` pixels that shows some of the `owned` part of the cells.
pub fn Walk.step(edit self, cells: CellAxis, owned: Span, axis: PixelAxis, wanted: Span) {
  require cells.ground.start <= owned.start, owned.end <= cells.ground.end
  proved require cells.ground.end - cells.ground.start <= Int.max_value()
  proved require (cells.ground.end - cells.ground.start) % cells.cell_size == 0
  claim @is_over(cells, owned, axis, wanted)

  // No number overflows, however large the cells, the viewport or the distance between them.
  claim never panics

  pixels = axis.pixels_over(owned).overlap(wanted)
  pixel_ticks = axis.pixel_ticks()

  // No more of a cell than this can be seen, and the ticks of a larger one might overflow.
  cell_ticks = min(cells.cell_size, axis.ground.size()) * axis.count

  @reaches.clear()
  @first_pixel = pixels.start
  @cell_ticks = cell_ticks
  if pixels.is_empty() { return }

  visible = axis.ground.overlap(owned)
  stop = axis.ticks_to(visible.end)
  prove 0 <= pixels.start * pixel_ticks < stop
  var at = max(axis.ticks_to(visible.start), pixels.start * pixel_ticks)
  prove visible.start <= axis.ground.start + at / axis.count < visible.end
  var cell = (axis.ground.start + at / axis.count - cells.ground.start) / cells.cell_size
  spec count = (cells.ground.end - cells.ground.start) / cells.cell_size
  cell_end = cells.ground.start + (cell + 1) * cells.cell_size
  var left_of_cell = axis.ticks_to(min(cell_end, visible.end)) - at

  for pixel in pixels.start..pixels.end {
    invariant @reaches.size == pixel - pixels.start

    // The walk is where this pixel's owned part starts, with `left_of_cell` to go in its cell.
    invariant at
      == min(stop, max((visible.start - axis.ground.start) * axis.count, pixel * pixel_ticks))
    invariant left_of_cell >= 0 and edge(cells, axis, cell) <= at
    invariant min(at + left_of_cell, stop) == min(edge(cells, axis, cell + 1), stop)
    invariant 0 <= cell < count

    prove (pixel + 1) * pixel_ticks <= axis.count * pixel_ticks
    if left_of_cell == 0 { (cell, left_of_cell) = (cell + 1, cell_ticks) }

    needed = min((pixel + 1) * pixel_ticks, stop) - at
    prove at == first_tick(owned, axis, pixel) and at + needed == end_tick(owned, axis, pixel)
    prove needed > 0
    prove min(at + left_of_cell, stop) == min(edge(cells, axis, cell + 1), stop)
    at += needed
    if needed <= left_of_cell {
      proof run_from_edges(cells, owned, axis, pixel, cell, cell)
      @reaches.push(Reach { first: cell, last: cell, head: needed, tail: 0 })
      left_of_cell -= needed
    } else {
      whole_cells = (needed - left_of_cell - 1) / cell_ticks
      tail = needed - left_of_cell - whole_cells * cell_ticks
      prove edge(cells, axis, cell + whole_cells + 1) < stop
      prove cell + whole_cells + 1 < count
      last = cell + whole_cells + 1
      prove whole_cells == 0 or cell_ticks == cells.cell_size * axis.count
      prove edge(cells, axis, last) == at - tail
      proof run_from_edges(cells, owned, axis, pixel, cell, last)
      @reaches.push(Reach { first: cell, last, head: left_of_cell, tail })
      (cell, left_of_cell) = (last, cell_ticks - tail)
    }
  }
}

// Returns how many ticks of its pixel one cell of a reach covers.
pub fn Reach.ticks_of(self, cell: Int, cell_ticks: Int) -> Int {
  require @first <= cell <= @last

  if cell == @first { @head } else if cell == @last { @tail } else { cell_ticks }
}

// The walk has a reach for just those wanted pixels that show some of the owned ground.
pub spec fn Walk.is_over(
  self,
  cells: CellAxis,
  owned: Span,
  axis: PixelAxis,
  wanted: Span,
) -> Bool {
  @first_pixel + @reaches.size <= Int.max_value()
    and (every pixel: Int {
      (@first_pixel <= pixel < @first_pixel + @reaches.size)
        == (wanted.start <= pixel < wanted.end
          and axis.ticks_between(pixel, owned.start, owned.end) > 0)
    })
    and every i, reach in @reaches {
      reach.run(@cell_ticks) == run_under(cells, owned, axis, @first_pixel + i)
    }
}

// A reach, with the ticks of each whole cell between its ends.
pub spec data Run { first: Int, last: Int, head: Int, tail: Int, whole: Int }

pub spec fn Reach.run(self, cell_ticks: Int) -> Run {
  Run { first: @first, last: @last, head: @head, tail: @tail, whole: cell_ticks }
}

pub spec fn Run.ticks_of(self, cell: Int) -> Int {
  if cell == @first { @head } else if cell == @last { @tail } else { @whole }
}

// One pixel's reach, found by dividing and not by stepping. `cell_in_run` shows that it has just
// the cells that own some of the pixel, with the ticks that each covers.
pub spec fn run_under(cells: CellAxis, owned: Span, axis: PixelAxis, pixel: Int) -> Run {
  opaque
  first = cell_at(cells, axis, first_tick(owned, axis, pixel))
  last = cell_at(cells, axis, end_tick(owned, axis, pixel) - 1)
  Run {
    first,
    last,
    head: ticks_under(cells, owned, axis, pixel, first),
    tail: if first == last { 0 } else { ticks_under(cells, owned, axis, pixel, last) },
    whole: min(cells.cell_size, axis.ground.end - axis.ground.start) * axis.count,
  }
}

// How many ticks of a pixel the owned part of one cell covers. It's 0 or less if none.
pub spec fn ticks_under(
  cells: CellAxis,
  owned: Span,
  axis: PixelAxis,
  pixel: Int,
  cell: Int,
) -> Int {
  opaque
  start = cells.ground.start + cell * cells.cell_size
  axis.ticks_between(pixel, max(start, owned.start), min(start + cells.cell_size, owned.end))
}
