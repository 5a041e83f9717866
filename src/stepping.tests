fn span(start: Int, end: Int) -> Span { Span { start, end } }

fn reaches(cell_size: Int, size: Int, count: Int) -> List<(Int, Int, Int, Int)> {
  ground = span(0, size)
  var walk = Walk.new()
  walk.step(CellAxis { ground, cell_size }, ground, PixelAxis { ground, count }, span(0, count))
  walk.reaches.map(reach => (reach.first, reach.last, reach.head, reach.tail))
}

test "two cells enlarge to three pixels, and share the middle one" {
  expect reaches(1, 2, 3) == [(0, 0, 2, 0), (0, 1, 1, 1), (1, 1, 2, 0)]
}

test "seven cells combine into two pixels, which share the middle one" {
  expect reaches(1, 7, 2) == [(0, 3, 2, 1), (3, 6, 1, 2)]
}

// Visits each tick, and returns the pixel and the cell that it's in.
fn count_ticks(cells: CellAxis, owned: Span, axis: PixelAxis, wanted: Span) -> List<(Int, Int)> {
  var ticks = List<(Int, Int)>()
  for tick in 0..axis.ground.size() * axis.count {
    pixel = tick / axis.ground.size()
    point = axis.ground.start + tick / axis.count
    if owned.has(point) and wanted.has(pixel) {
      ticks.push((pixel, (point - cells.ground.start) / cells.cell_size))
    }
  }

  ticks
}

test "every small walk agrees with counting ticks" {
  var walk = Walk.new()
  cells = CellAxis { ground: span(-4, 8), cell_size: each(1, 2, 3, 6, 12) }
  owned = each(span(-4, 8), span(-3, 6), span(1, 2))
  wanted = each(span(0, 9), span(2, 4))

  for start in -6..4 {
    for size in 1..12 {
      for count in 1..8 {
        axis = PixelAxis { ground: span(start, start + size), count }
        walk.step(cells, owned, axis, wanted)

        var ticks = List<(Int, Int)>()
        for i, reach in walk.reaches {
          for cell in reach.first..=reach.last {
            covered = reach.ticks_of(cell, walk.cell_ticks)
            expect covered > 0
            ticks.grow_by(covered, (walk.first_pixel + i, cell))
          }
        }

        expect ticks == count_ticks(cells, owned, axis, wanted)
      }
    }
  }
}
