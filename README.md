# wavegrids

Tsunami models compute on a coarse grid at sea, and on ever finer ones near harbors. This Stet
package paints such grids into one picture of water heights. Each piece of ground comes from the
finest grid that covers it, dry land never counts as water, and no giant fine grid is ever built.

It can also list the cells behind any pixel, read a gauge at any point, and sum up a whole run as
hazard maps.

## Painting a picture
Add the package to your program with `stet add PATH_TO_THIS_FOLDER waves/wavegrids`. Then make a
*grid* from each rectangle of cells, and put the grids in a *scene*. A *viewport* says which ground to
paint, and into how many pixels.

```stet
import waves/wavegrids { Grid, Layout, Scene, Viewport }

fn main() {
  // Two coarse cells of sea. A finer grid covers half of the second, and one of its cells is dry.
  sea = Layout { x: 0, y: 0, cell_width: 4, cell_height: 4, columns: 2, rows: 1 }
  harbor = Layout { x: 6, y: 0, cell_width: 2, cell_height: 2, columns: 1, rows: 2 }
  scene = Scene.new([
    Grid.new(sea, [0.5, 1.0], [false, false]),  // The heights, and then which cells are dry.
    Grid.new(harbor, [4.0, 0.0], [false, true]),
  ])

  // One pixel for each cell of the sea.
  view = Viewport { x: 0, y: 0, width: 8, height: 4, columns: 2, rows: 1 }
  Console.print("{scene.paint(view, :average).at(1, 0)}")  // water(2)
  Console.print("{scene.paint(view, :peak).at(1, 0)}")  // water(4)
  Console.print("{scene.paint(view, :trough).at(1, 0)}")  // water(1)
}
```

A cell *contributes* to a pixel if it has some ground under it that no finer grid covers. An average
weighs the wet cells that contribute by that ground's area, a peak is the greatest of their heights,
and a trough is the least. A pixel is `:dry` if none of its cells is wet, and `:uncovered` if it has
no cells.

A picture holds heights, and you choose the colors. demo/main.stet shows how, and saves five BMP
files of a tsunami and its hazard maps:

    stet build demo/main.stet -o tmp/demo && tmp/demo

## What's proved
These hold for any grids and viewport, in every call that returns.

- **Grids, viewports and calm bands** are accepted just when they're valid. A wet height is stored
  unchanged, and a dry cell has no height.
- **Each covered point** is in exactly one stretch of its row, which belongs to the finest grid over it.
- **A peak or a trough** is exactly as described above.
- **An average** never depends on a cell that doesn't contribute. If no wet cell contributes, it's dry
  or uncovered just as a peak is.
- **A pixel's sources** are just the cells that contribute to it, once each, in order and with their
  own heights.
- **Two pictures are equal** just when their columns, rows and pixels are. Painting the same scene,
  viewport and mode twice gives equal pictures.
- **A gauge** can be read at any point without a panic. It's water, dry or uncovered just where a
  peak or a trough of that unit of ground is, and no water reaches it through a corner.
- **A gauge's height** stays within those of the cells that it should blend, so level water reads
  exactly its level. The code clamps its answer, so this doesn't show that the blend is right.
- **A summary** gives just the heights and times that are described below, and its highest and lowest
  pictures have those heights. The same frames give the same bits, however you order, repeat, split
  or combine them.
- **More frames** never lower a highest, raise a lowest, or lose or delay an arrival.
- **Combining summaries** is refused just when their viewports or bands differ, and then changes
  nothing.
- **`Scene.new`, and the stepping through cells and pixels,** never overflow or panic, unless memory
  runs out.

src/rules.stet and src/run_rules.stet define these terms exactly, and are the files to read first.
The proofs take it from Stet that a parallel loop gives a plain loop's result.

## What's only tested
The tests compare random scenes and runs with a plain model, tests/model.stet, which shares no code
with the package. The scripts in test/ do the same for samples of full-size scenes.

- **An average is water wherever a wet cell contributes, and is near the true mean.** It's proved to
  match the formula in src/mean.stet, but that formula follows the painter's own steps.
- **A gauge gives the bilinear blend,** as exactly as an average gives the mean.
- **A source's share** is its fraction of the pixel, and a stretch is as long as it can be.
- **A refused call** gives the right error.
- **The other calls don't panic on valid input.** An index or a sum that isn't proved safe is checked
  on every call. So is a pixel or a cell that you ask for, which panics if it's out of range.
- **One core gives the same answers as several.**
- **A tiny grid doesn't cost a giant one,** and a summary's memory doesn't grow with its frames.
- **With a fine harbor in an ocean,** painting an average and adding a frame each take at most half as
  long on four cores as on one.
- **Adding a small frame to a large map** takes at most four times as long as painting its peaks.

The full checks of the last two are in slow/, and need four idle cores. Run each by hand after a
change to painting or adding, as in `stet build slow/busy_cores.stet -o tmp/x && tmp/x`.

## Grids and pictures in detail
| Call | What it does |
|-|-|
| `Grid.new(layout, heights, dry)` | Takes F32 heights and dry flags, row by row. A dry cell's height can be anything, even NaN. It fails if a size isn't positive, a list has the wrong length, or a wet height isn't finite. |
| `grid.height_at(column, row)` | Returns a cell's height, or none if it's dry. |
| `Scene.new(grids)` | Works out who owns the ground, once for any number of pictures. The grids can come in any order, and needn't line up or lie inside each other. |
| `scene.paint(view, mode)` | Paints a picture. It fails if a size of the viewport isn't positive. |
| `scene.sources(view, column, row)` | Lists a pixel's cells in order of grid, row and column, each with its height and its `share` of the pixel's area. A grid is named by its position in `scene.grids`. |
| `scene.stretches(y)` | Lists which grid owns each stretch of one row of ground. |
| `picture.at(column, row)` | Returns a `Pixel`, which is `:water(height)`, `:dry` or `:uncovered`. |
| `picture.heights` | Has all the pixels, row by row, with minus infinity for dry and NaN for uncovered. NaN equals nothing, so compare pictures and not these lists. In pictures, zero equals minus zero. |

- The grid with the smaller cell area is finer, and the later one wins a tie.
- Row 0 has the least y, in grids and pictures alike. If your y points north and your screen starts
  at the top, draw the last row first.
- Positions and sizes are whole numbers in a unit that you choose, and a tiny unit costs nothing. Far
  edges, a grid's width and height, and a viewport's `width * columns`, `height * rows` and
  `columns * rows` must each fit in an Int, or the call fails with `:too_large`.
- An average uses 64-bit sums. In the tests it stays within the heights under its pixel, and its
  error is at most one F32 rounding plus 5e-14 times the largest height's size. So huge heights that
  cancel lose small ones: 1e20, 3 and -1e20 average to 0. With a billion rows of cells under a pixel,
  level water can be off in its last bit.

## Reading a gauge
`scene.reading_at(x, y)` returns a `Pixel` too. These lines can go at the end of `main` above:

```stet
Console.print("{scene.reading_at(3, 2)}")  // water(0.625)
Console.print("{scene.reading_at(7, 1)}")  // water(4)
Console.print("{scene.reading_at(7, 2)}")  // dry
Console.print("{scene.reading_at(8, 2)}")  // uncovered
```

- A point belongs to the cell that owns the ground from x to x + 1 and from y to y + 1. The gauge is
  uncovered if there's no such cell, and dry if that cell is.
- Otherwise it reads the bilinear blend, at exactly (x, y), of the four cells of that grid whose
  centers surround the point. Beyond the outermost centers it uses just the outermost column or row.
  It never reaches into another grid, so it can jump where the owner changes.
- A neighbor is left out if it's dry or if finer grids hide all of it, and the other weights are
  scaled up to make a whole. A neighbor that's only partly hidden counts in full.
- If both neighbors beside the point's own cell are left out, so is the one that's diagonally
  opposite. So a gauge doesn't read across a diagonal wall.

## Summing up a run
A *frame* is a scene and a time, which is any Int in a unit that you choose. A `Summary` turns frames
into hazard maps. They can come in any order, share a time and have different grids, and you can read
the summary at any point and go on adding. To try these lines, import `Band` and `Summary` too:

```stet
var summary = Summary.new(view, Band { low: -0.25, high: 0.25 })
summary.add(scene, 60)  // And so on, for each frame.

if summary.at(1, 0) is :water(wave) {
  Console.print("{wave.highest.height} at {wave.highest.time}")  // 4 at 60
  if wave.arrival is some(time) { Console.print("arrived at {time}") }  // arrived at 60
}
```

| Call | What it does |
|-|-|
| `Summary.new(view, band)` | Starts with no frames. The band is the heights that count as calm, ends included. It fails for a viewport that `paint` would refuse, or if an end of the band isn't finite, or `low` is above `high`. |
| `summary.add(scene, time)` | Adds a frame. |
| `summary.combine(other)` | Adds all of another summary's frames. |
| `summary.at(column, row)` | Returns `:water(wave)` if the pixel was ever water. Otherwise it's `:dry` if any frame covered it, or else `:uncovered`. |
| `summary.highest()`, `summary.lowest()` | Return those heights as ordinary pictures. |

| A wave's field | What it holds |
|-|-|
| `highest`, `lowest` | The greatest or least wet `height` that contributed in any frame, and the earliest `time` it was reached. Minus zero is given as zero. Their type is `Reading`, which has nothing to do with gauges. |
| `arrival` | The earliest time when a wet cell that contributed was strictly above or below the band, if there was one. |
| `flooding` | The earliest time when the pixel was water, but only if it was dry at a strictly earlier time. |
| `dry_time` | The earliest time when the pixel was dry, if it ever was, before or after it was water. |

Dry means what it does in a picture, so an uncovered or partly wet pixel isn't dry. A pixel that's
partly sea from the start never floods.

**Each frame is judged by its own grids, so take care if a fine grid is missing from some frames.**
- If you keep the coarse grids, the coarse sea lies over the quay in those frames. That gives the quay
  a height, and can give it a false arrival or flooding. If such a frame is the earliest, it hides a
  real flooding. So a dry time with no flooding can mean a harbor that drained, or a grid that came
  late.
- If you leave the coarse grids out, **a wave that passes while the fine grid is missing is lost,**
  and nothing in the summary shows the gap. Say that the sea is at 0, 3 and 0.125 in three frames, and
  the harbor's grid is missing from the second. With the sea, the harbor's highest is 3 and it has an
  arrival. Without the sea, its highest is 0.125 and it has none.

You avoid both by having the fine grid in every frame.

## Speed and memory
All of these figures were measured together, on four cores of one EPYC server. The first table is
from test/full_size.stet. A trough takes about as long as a peak.

| Scene | `Scene.new` | Pixels | Peak | Average | Adding a frame |
|-|-|-|-|-|-|
| 5 nested grids, 84 million cells | under 1 ms | 640 × 480 | 6 ms | 19 ms | 11 ms |
| | | 3840 × 2160 | 21 ms | 29 ms | 43 ms |
| 10,001 scattered grids, 40 million cells | 18 ms | 640 × 480 | 11 ms | 18 ms | 20 ms |
| | | 3840 × 2160 | 32 ms | 43 ms | 56 ms |

| Scene, at 3840 × 2160 | Peak | Average | Adding a frame |
|-|-|-|-|
| One small harbor in an empty map | 0.8 ms | 2 ms | 0.1 ms |
| Coarse cells that fill the map | 2.5 ms | 6 ms | 10 ms |

Painting and adding use all cores, and never read a cell that's hidden or out of view. They share out
strips of 16 rows of pixels, and split a strip into rows if it has much of the work and about 64 or
more cells to a pixel. One row is never split, so a harbor that fits under it is read by one core.

A cell or a picture's pixel takes 4 bytes, and a summary takes 56 bytes a pixel. A picture that
doesn't fit in memory isn't refused, and runs out of it.

**A scene is meant for up to some thousands of grids.** Very many of them cost time and memory:
- Long grids that cross cut the ground into very many pieces. An ocean under 2,500 thin grids each
  way took **1.1 GB** to divide and paint at 1920 × 1080.
- `Scene.new` takes time in proportion to the number of grids times the number that cross one row.
  It took 4 s for 20,000 small grids along an east-west coast, each at a slightly different y. It took
  under 0.1 s with their edges on a shared lattice, or along a north-south coast.
- Each call of `sources`, `stretches` or `reading_at` searches the whole scene, so they suit a few
  places and not a whole picture. Among the 10,001 grids above, `sources` took 0.26 ms and a gauge
  took 0.05 ms.
