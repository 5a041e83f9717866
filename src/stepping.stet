// Walks along a grid's cells and a picture's pixels together, in whole ticks, to find the cells
// under each pixel. The same walk enlarges cells and combines them, across and down.

import ./grid { CellAxis }
import ./span { Span }
import ./viewport { PixelAxis }

// The cells from `first` to `last` lie under one pixel. The first covers `head` ticks of it and the
// last covers `tail`, while those between are whole. If there's only one cell, `tail` is 0.
pub data Reach { first: Int, last: Int, head: Int, tail: Int }

// The reaches of a run of pixels. It's refilled for each tile, to save allocating.
pub type Walk {
  pub readonly reaches: List<Reach> = [],
  pub readonly first_pixel: Int = 0,
  pub readonly cell_ticks: Int = 0,
}

pub fn Walk.new() -> Walk { Walk {} }

// Finds the reach of each of the `wanted` pixels that shows some of the `owned` part of the cells.
pub fn Walk.step(edit self, cells: CellAxis, owned: Span, axis: PixelAxis, wanted: Span) {
  require cells.ground.start <= owned.start, owned.end <= cells.ground.end

  pixels = axis.pixels_over(owned).overlap(wanted)
  pixel_ticks = axis.pixel_ticks()

  // No more of a cell than this can be seen, and the ticks of a larger one might overflow.
  cell_ticks = min(cells.cell_size, axis.ground.size()) * axis.count

  @reaches.clear()
  @first_pixel = pixels.start
  @cell_ticks = cell_ticks
  if pixels.is_empty() { return }

  visible = axis.ground.overlap(owned)
  stop = axis.ticks_to(visible.end)
  var at = max(axis.ticks_to(visible.start), pixels.start * pixel_ticks)
  var cell = (axis.ground.start + at / axis.count - cells.ground.start) / cells.cell_size
  cell_end = cells.ground.start + (cell + 1) * cells.cell_size
  var left_of_cell = axis.ticks_to(min(cell_end, visible.end)) - at

  for pixel in pixels.start..pixels.end {
    if left_of_cell == 0 { (cell, left_of_cell) = (cell + 1, cell_ticks) }

    needed = min((pixel + 1) * pixel_ticks, stop) - at
    at += needed
    if needed <= left_of_cell {
      @reaches.push(Reach { first: cell, last: cell, head: needed, tail: 0 })
      left_of_cell -= needed
    } else {
      whole_cells = (needed - left_of_cell - 1) / cell_ticks
      tail = needed - left_of_cell - whole_cells * cell_ticks
      last = cell + whole_cells + 1
      @reaches.push(Reach { first: cell, last, head: left_of_cell, tail })
      (cell, left_of_cell) = (last, cell_ticks - tail)
    }
  }
}

// Returns how many ticks of its pixel one cell of a reach covers.
pub fn Reach.ticks_of(self, cell: Int, cell_ticks: Int) -> Int {
  require @first <= cell <= @last

  if cell == @first { @head } else if cell == @last { @tail } else { cell_ticks }
}
