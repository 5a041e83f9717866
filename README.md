# wavegrids

A Stet package that draws overlapping simulation grids of different fineness into one picture of
water heights. Each piece of ground comes from the finest grid that covers it, dry land stays out of
the water's averages and peaks, and any pixel can be traced to the cells that produced it. No
giant fine grid is ever built.

Add it to a program with `stet add PATH_TO_THIS_FOLDER waves/wavegrids`, and then:

```stet
import waves/wavegrids { Grid, Layout, Scene, Viewport }

fn main() {
  // Two coarse cells of sea. A finer grid covers half of the second, and one of its cells is dry.
  sea = Layout { x: 0, y: 0, cell_width: 4, cell_height: 4, columns: 2, rows: 1 }
  harbor = Layout { x: 6, y: 0, cell_width: 2, cell_height: 2, columns: 1, rows: 2 }
  scene = Scene.new([
    Grid.new(sea, [0.5, 1.0], [false, false]),
    Grid.new(harbor, [4.0, 0.0], [false, true]),
  ])

  view = Viewport { x: 0, y: 0, width: 8, height: 4, columns: 2, rows: 1 }
  Console.print("{scene.paint(view, :average).at(1, 0)}")  // water(2)
  Console.print("{scene.paint(view, :peak).at(1, 0)}")  // water(4)

  for source in scene.sources(view, 1, 0) {
    Console.print("grid {source.grid}, row {source.row}: {source.share}")  // 0.5, 0.25 and 0.25
  }
}
```

For a fuller start, demo/main.stet colors a tsunami nearing a harbor, and saves three BMP files:

    stet build demo/main.stet -o tmp/demo && tmp/demo

## Calls

| Call | What it does |
|-|-|
| `Grid.new(layout, heights, dry)` | Takes F32 heights and dry flags, row by row. A dry cell's height can be anything, even NaN. It fails if a size isn't positive, a list has the wrong length, or a wet height isn't finite. |
| `Scene.new(grids)` | Works out who owns the ground, once for any number of pictures. The grids can come in any order, and needn't line up or lie inside each other. |
| `scene.paint(view, mode)` | Paints `:average` or `:peak` heights, on all cores. It fails if a size of the viewport isn't positive. |
| `picture.at(column, row)` | Returns `:water(height)`, `:dry` if no cell there is wet, or `:uncovered` if there are no cells. |
| `picture.heights` | All the pixels, row by row, with minus infinity for dry and NaN for uncovered. |
| `scene.sources(view, column, row)` | Lists the cells under a pixel, each with its height (none if it's dry) and its share of the pixel's area. A grid is named by its position in `scene.grids`. |
| `scene.stretches(y)` | Lists which grid owns each stretch of one row of ground. |
| `grid.height_at(column, row)` | Returns a cell's height, or none if it's dry. |

Asking for a pixel or a cell that's out of range panics, as an index does.

## Positions
- Positions and sizes are whole numbers, in a unit that you choose, such as a millimeter or your
  finest cell. A tiny unit costs nothing. The only limit is that far edges, a grid's size, and a
  viewport's size times its pixels must fit in 64 bits, or the call fails with `:too_large`.
- Row 0 has the least y, in grids and pictures alike. If your y points north and your screen starts
  at the top, draw the last row first.
- The grid with the smaller cell area is finer, and the later one wins a tie. Where a finer grid
  covers part of a coarse cell, the rest of that cell still counts.
- Every cell that owns any ground under a pixel contributes to it. An average weighs the wet ones by
  that area, with 64-bit sums that are rounded to F32 at the end.

## Speed
test/full_size.stet measures these. They're from four cores of a Xeon server.

| Scene | `Scene.new` | 640 × 480, peak / average | 3840 × 2160, peak / average |
|-|-|-|-|
| 5 nested grids, 84 million cells | under 1 ms | 25 / 50 ms | 50 / 95 ms |
| 10,001 scattered grids, 40 million cells | 50 ms | 25 / 35 ms | 65 / 90 ms |

A cell or a pixel takes 4 bytes, and painting never reads a cell that's hidden or out of view.
`Grid.new` takes about 1.3 ns a cell. `Scene.new` takes time in proportion to the number of grids
times the number that cross one row.

## What's proved, and what's tested
Proved, for every call that returns:
- `Grid.new` accepts exactly the valid grids. It stores each wet height unchanged, and stores each
  dry cell as having no height.
- When a row is divided among the grids that cross it, every covered point goes to exactly one
  stretch, and that stretch belongs to the finest grid over it.
- The pixels picked for a span of ground are exactly those that overlap it.

Only tested: finding the grids that cross each row, joining rows into rectangles, the stepping, the
painting in both modes, and `sources`. So the rules about finished pictures are tested, and not
proved. On random scenes, every pixel and its sources are compared with a plain model that does use
a giant fine grid. Peaks have to match exactly, and averages to within one F32 rounding. Other
tests go to the ends of the 64-bit range, and check pixels of the full-size scenes above.

Indexes and integer arithmetic that the compiler can't prove safe are checked at run time.
