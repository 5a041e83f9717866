// Works out which grid owns each stretch of one row of ground.

import ./span { Span }

// The ground that a grid covers. `grid` is its position in the caller's list.
pub data Footprint { grid: Size, cell_area: i128, x: Span, y: Span }

// Part of a row of ground, and the finest grid that covers it.
pub data Stretch { grid: Size, x: Span }

// Smaller cells win, and a tie goes to the later grid.
pub fn outranks(a: Footprint, b: Footprint) -> Bool {
  (a.cell_area, b.grid) < (b.cell_area, a.grid)
}

// Divides a row among the grids that cross it, which come in order of where they start. The
// stretches are in order too, and each is as long as it can be.
pub fn divide_row(crossing: [Footprint]) -> List<Stretch> {
  require every i in 1..crossing.size { crossing[i - 1].x.start <= crossing[i].x.start }

  // No point goes to a grid that doesn't cover it, or to a coarse one where a finer one does.
  claim are_finest(result, crossing)

  // No covered point is left out, or handed out twice.
  claim every footprint in crossing {
    every x: Int {
      if footprint.x.has(x) { hold(result, x) }
    }
  }

  claim are_in_order(result, Int.max_value())

  var stretches = List<Stretch>(), at = Int.min_value()

  // A grid that has ended stays here until it would win, and is dropped then.
  var started = Heap<Footprint>()

  for next in 0..crossing.size + 1 {
    invariant is_heap(started.items(), outranks)
    invariant at
      == if next == 0 {
        Int.min_value()
      } else if next <= crossing.size {
        crossing[next - 1].x.start
      } else {
        Int.max_value()
      }

    invariant every each in started.items() { each.x.start <= at and crossing.has(each) }

    // No grid starts before this point, so ownership can only change where the owner ends.
    until = crossing.get(next)?.x.start else Int.max_value()
    while at < until and started.peek() is some(owner) {
      decreases until - at + started.size
      invariant every each in started.items() { each.x.start <= at and crossing.has(each) }
      invariant every i in 0..next { crossing[i].x.end <= at or started.items().has(crossing[i]) }
      invariant are_finest(stretches, crossing) and are_in_order(stretches, at)
      invariant every footprint in crossing {
        every x: Int {
          if footprint.x.has(x) and x < at { hold(stretches, x) }
        }
      }

      if owner.x.end <= at {
        started.pop(outranks)
      } else {
        end = min(owner.x.end, until)

        // The heap has every grid that's over this ground, and the owner outranks them all.
        prove every x in at..end { is_finest(owner.grid, x, crossing) }
        add_stretch(edit stretches, Stretch { grid: owner.grid, x: Span { start: at, end } })
        at = end
      }
    }

    at = until
    if next < crossing.size { started.push(crossing[next], outranks) }
  }

  stretches
}

fn add_stretch(edit stretches: List<Stretch>, stretch: Stretch) {
  if edit stretches.last() is some(last)
      and last.grid == stretch.grid
      and last.x.end == stretch.x.start {
    last.x.end = stretch.x.end
  } else {
    stretches.push(stretch)
  }
}

spec fn are_finest(stretches: [Stretch], crossing: [Footprint]) -> Bool {
  every stretch in stretches {
    every x in stretch.x.start..stretch.x.end { is_finest(stretch.grid, x, crossing) }
  }
}

spec fn is_finest(grid: Int, x: Int, crossing: [Footprint]) -> Bool {
  any owner in crossing {
    owner.grid == grid and owner.x.start <= x < owner.x.end and every other in crossing {
      if other.x.start <= x < other.x.end {
        owner.cell_area < other.cell_area
          or (owner.cell_area == other.cell_area and grid >= other.grid)
      }
    }
  }
}

pub spec fn hold(stretches: [Stretch], x: Int) -> Bool {
  any stretch in stretches { stretch.x.start <= x < stretch.x.end }
}

pub spec fn are_in_order(stretches: [Stretch], limit: Int) -> Bool {
  (every stretch in stretches { stretch.x.start < stretch.x.end <= limit })
    and every i in 1..stretches.size { stretches[i - 1].x.end <= stretches[i].x.start }
}
