// Works out which grid owns each stretch of one row of ground.

import ./span { Span }

// The ground that a grid covers. `grid` is its position in the caller's list.
pub data Footprint { grid: Size, cell_area: i128, x: Span, y: Span }

// Part of a row of ground, and the finest grid that covers it.
pub data Stretch { grid: Size, x: Span }

// Smaller cells win, and a tie goes to the later grid.
pub fn outranks(a: Footprint, b: Footprint) -> Bool {
  (a.cell_area, b.grid) < (b.cell_area, a.grid)
}

// Divides a row among the grids that cross it, which come in order of where they start. The
// stretches are in order too, and each is as long as it can be.
pub fn divide_row(crossing: [Footprint]) -> List<Stretch> {
  require every i in 1..crossing.size { crossing[i - 1].x.start <= crossing[i].x.start }

  var stretches = List<Stretch>(), at = Int.min_value()

  // A grid that has ended stays here until it would win, and is dropped then.
  var started = Heap<Footprint>()

  for next in 0..=crossing.size {
    // No grid starts before this point, so ownership can only change where the owner ends.
    until = crossing.get(next)?.x.start else Int.max_value()
    while at < until and started.peek() is some(owner) {
      if owner.x.end <= at {
        started.pop(outranks)
      } else {
        end = min(owner.x.end, until)
        add_stretch(edit stretches, Stretch { grid: owner.grid, x: Span { start: at, end } })
        at = end
      }
    }

    at = until
    if next < crossing.size { started.push(crossing[next], outranks) }
  }

  stretches
}

// A grid is a rectangle, so two of its stretches with nothing between them must touch.
fn add_stretch(edit stretches: List<Stretch>, stretch: Stretch) {
  if edit stretches.last() is some(last) and last.grid == stretch.grid {
    last.x.end = stretch.x.end
  } else {
    stretches.push(stretch)
  }
}
