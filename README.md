# wavegrids

A Stet package that draws overlapping simulation grids of different fineness into one picture of
water heights. Each piece of ground comes from the finest grid that covers it, dry land stays out of
the water's averages, peaks and troughs, and any pixel can be traced to the cells that produced it.
No giant fine grid is ever built. A gauge can be read at any point, and a whole run of frames can be
summed up as hazard maps.

Add it to a program with `stet add PATH_TO_THIS_FOLDER waves/wavegrids`, and then:

```stet
import waves/wavegrids { Grid, Layout, Scene, Viewport }

fn main() {
  // Two coarse cells of sea. A finer grid covers half of the second, and one of its cells is dry.
  sea = Layout { x: 0, y: 0, cell_width: 4, cell_height: 4, columns: 2, rows: 1 }
  harbor = Layout { x: 6, y: 0, cell_width: 2, cell_height: 2, columns: 1, rows: 2 }
  scene = Scene.new([
    Grid.new(sea, [0.5, 1.0], [false, false]),
    Grid.new(harbor, [4.0, 0.0], [false, true]),
  ])

  view = Viewport { x: 0, y: 0, width: 8, height: 4, columns: 2, rows: 1 }
  Console.print("{scene.paint(view, :average).at(1, 0)}")  // water(2)
  Console.print("{scene.paint(view, :peak).at(1, 0)}")  // water(4)

  for source in scene.sources(view, 1, 0) {
    Console.print("grid {source.grid}, row {source.row}: {source.share}")  // 0.5, 0.25 and 0.25
  }
}
```

For a fuller start, demo/main.stet colors a tsunami nearing a harbor, and makes a highest-water
map and an arrival map of a moving wave. It saves five BMP files:

    stet build demo/main.stet -o tmp/demo && tmp/demo

## Calls

| Call | What it does |
|-|-|
| `Grid.new(layout, heights, dry)` | Takes F32 heights and dry flags, row by row. A dry cell's height can be anything, even NaN. It fails if a size isn't positive, a list has the wrong length, or a wet height isn't finite. |
| `Scene.new(grids)` | Works out who owns the ground, once for any number of pictures. The grids can come in any order, and needn't line up or lie inside each other. |
| `scene.paint(view, mode)` | Paints `:average`, `:peak` (greatest) or `:trough` (least) heights, on all cores. It fails if a size of the viewport isn't positive. |
| `picture.at(column, row)` | Returns `:water(height)`, `:dry` if no cell there is wet, or `:uncovered` if there are no cells. |
| `picture.heights` | All the pixels, row by row, with minus infinity for dry and NaN for uncovered. |
| `picture == other` | Is true just when their columns and rows match, and each pair of pixels is both uncovered, both dry, or water of equal height. Zero equals minus zero. Compare pictures and not their `heights`, where NaN equals nothing. |
| `scene.sources(view, column, row)` | Lists the cells under a pixel, each with its height (none if it's dry) and its share of the pixel's area. A grid is named by its position in `scene.grids`. |
| `scene.reading_at(x, y)` | Reads a gauge at any point, as described below. Like `picture.at`, it returns a `Pixel`. |
| `scene.stretches(y)` | Lists which grid owns each stretch of one row of ground. |
| `grid.height_at(column, row)` | Returns a cell's height, or none if it's dry. |

Asking for a pixel or a cell that's out of range panics, as an index does.

## Reading a gauge
With the scene above:

```stet
Console.print("{scene.reading_at(3, 2)}")  // water(0.625), a quarter of the way from 0.5 to 1
Console.print("{scene.reading_at(7, 1)}")  // water(4), as the harbor's dry cell is left out
Console.print("{scene.reading_at(7, 2)}")  // dry
Console.print("{scene.reading_at(8, 2)}")  // uncovered
```

- A point belongs to the grid and the cell that own the ground from x to x + 1 and from y to y + 1.
  The reading is `:uncovered` if there's none, and `:dry` if that cell is dry.
- Otherwise it's the bilinear blend, at exactly (x, y), of the four cells of that grid whose centers
  surround the point. Beyond the outermost centers it uses just the outermost column or row. It
  never reaches into another grid, so it can jump where the owner changes.
- **A neighbor is left out if it's dry, or if finer grids hide all of it.** The other cells' weights
  are then scaled up to make a whole. A neighbor that still owns any ground has its full weight.
- **Water doesn't come through a corner.** If both neighbors beside the point's own cell are left
  out, so is the one that's diagonally opposite. So a gauge doesn't read across a diagonal wall.

## Summing up a run
A `Summary` turns any number of frames into hazard maps. A frame is a scene and a time, which is any
Int in a unit that you choose. Frames can come in any order, share a time and have different grids.
You can read the summary at any point, and go on adding.

```stet
var summary = Summary.new(view, Band { low: -0.25, high: 0.25 })
summary.add(scene, 60)  // And so on, for each frame.

if summary.at(1, 0) is :water(wave) {
  Console.print("{wave.highest.height} at {wave.highest.time}")  // 4 at 60
  if wave.arrival is some(time) { Console.print("arrived at {time}") }  // arrived at 60
}
```

| Call | What it does |
|-|-|
| `Summary.new(view, band)` | Starts with no frames. The band is the F32 heights that count as calm, ends included. It fails for a viewport that `paint` would refuse, or if an end of the band isn't finite, or `low` is above `high`. |
| `summary.add(scene, time)` | Adds a frame, on all cores, and keeps none of its cells. |
| `summary.combine(other)` | Adds all of another summary's frames. It fails, and changes nothing, if their viewports or bands differ. |
| `summary.at(column, row)` | Returns `:water(wave)` if the pixel was ever water. Otherwise it's `:dry` if any frame covered it, or else `:uncovered`. It panics if the pixel is out of range. |
| `summary.highest()`, `summary.lowest()` | Return those heights as ordinary pictures. |

| A wave's | Is |
|-|-|
| `highest`, `lowest` | The greatest or least wet `height` that contributed in any frame, and the earliest `time` it was reached. Zero and minus zero are equal, and both are given as zero. |
| `arrival` | The earliest time when a wet cell that contributed was strictly above or below the band, if there was one. |
| `flooding` | The earliest time when the pixel was water, but only if it was dry at a strictly earlier time. Uncovered isn't dry. One wet cell makes a pixel water, so a pixel that's partly sea from the start never floods. |
| `dry_time` | The earliest time when the pixel was dry, if it ever was, before or after it was water. Dry means as in a picture of that frame, so uncovered and partly wet don't count. |

**A dry time with no flooding can mean either a harbor that drained, or a quay whose grid came
late,** so that coarse sea lay over it at first. The frames can't always tell them apart.

**Warning: each frame is judged by its own grids.** A coarse cell counts wherever nothing finer
covers it in that frame, even if another frame has a finer grid there. So when a harbor's grid is
missing from one frame, the coarse sea over its quay gives the quay a height, and can give it an
arrival or a flooding. To avoid that, leave the coarse grids out of the scenes that you add.

## Positions
- Positions and sizes are whole numbers, in a unit that you choose, such as a millimeter or your
  finest cell. A tiny unit costs nothing. Far edges, a grid's width and height, and a viewport's
  `width * columns`, `height * rows` and `columns * rows` must each fit in an Int, or the call fails
  with `:too_large`. A picture that doesn't fit in memory isn't refused, and runs out of it.
- Row 0 has the least y, in grids and pictures alike. If your y points north and your screen starts
  at the top, draw the last row first.
- The grid with the smaller cell area is finer, and the later one wins a tie. Where a finer grid
  covers part of a coarse cell, the rest of that cell still counts.
- Every cell that owns any ground under a pixel contributes to it. An average weighs the wet ones by
  that area, with 64-bit sums that are rounded to F32 at the end.

## Speed
test/full_size.stet measures these. They're from four cores of an EPYC server, and a Xeon took two
to five times as long. The times at the end of this section are from the Xeon.

| Scene | `Scene.new` | 640 × 480, peak / average | 3840 × 2160, peak / average |
|-|-|-|-|
| 5 nested grids, 84 million cells | under 1 ms | 5 / 15 ms | 13 / 25 ms |
| 10,001 scattered grids, 40 million cells | 17 ms | 11 / 15 ms | 28 / 34 ms |

A trough takes about as long as a peak. Adding a frame to a summary takes longer the more pixels it
covers:

| The frame | Adding it, against painting its peaks |
|-|-|
| A small one in a large map | A tenth as long for one harbor, and about as long for strips that run the map's height |
| Fine cells that fill the map, as above | 2 to 3 times as long |
| Coarse cells that fill the map | 4 to 6 times as long on the EPYC, about 7 on the Xeon, and up to 8 on one core |

A summary takes 56 bytes a pixel, however many frames it has. test/long_run.stet peaks at about
20 MB after 10 frames, and the same after 1,000.

Painting and adding share out the work in strips of 16 rows of pixels. A strip that has much of the
work, as over a fine harbor in an ocean, is shared out row by row. **The work under a single row of
pixels is never shared,** so a harbor that fits under one row is read by one core. A strip also stays
whole if its cells are too few to pay for splitting it, which takes 64 or more to a pixel. So a
viewport with very few rows, over coarse cells, can't keep every core busy.

A cell or a picture's pixel takes 4 bytes, and painting never reads a cell that's hidden or out of
view. `Grid.new` takes about 1.3 ns a cell. Two things get slow with very many grids:
- `Scene.new` takes time in proportion to the number of grids times the number that cross one row.
  20,000 small grids along an east-west coast, each at a slightly different y, took 11 s. They took
  under 0.1 s with their edges on a shared lattice, or along a north-south coast.
- Each call of `sources` or `stretches` looks through the whole scene. `sources` took 0.3 ms among
  10,000 grids and 12 ms among 100,000, so it suits a few pixels, and not a whole picture.
  `reading_at` searches the scene too. It's usually quicker than `sources`, but among thousands of
  grids it can take about twice as long.

## What's proved, and what's tested
A cell *contributes* to a pixel if it has some ground under it that no finer grid covers.
src/rules.stet says that exactly, in terms of your layouts and viewport, and is the file to read
first. src/run_rules.stet does the same for summaries. The lemmas are in src/proofs.

Proved, for any grids and viewport, and for every call that returns:
- **Grids and viewports.** Exactly the valid ones are accepted. A wet height is stored unchanged, and
  a dry cell has no height, whatever you gave for it.
- **Ownership.** `scene.stretches` gives every covered point to exactly one stretch, which belongs to
  the finest grid over it.
- **Peaks.** `picture.at` is exactly the greatest wet height among the cells that contribute to that
  pixel. It's `:dry` if all of them are dry, and `:uncovered` if there are none.
- **Troughs.** The same, with the least wet height. So they're dry or uncovered just where peaks are.
- **Averages.** Changing the height or the dry flag of a cell that doesn't contribute never changes
  the pixel. With no wet cell to contribute, the pixel is `:dry` or `:uncovered`, as a peak would be.
  Each pixel also matches the formula in src/mean.stet bit for bit. That formula follows the
  painter's own steps, so it's only tested that it gives the mean by area.
- **Equal pictures.** Two pictures are equal just when their columns, rows and pixels are. Painting
  the same scene, viewport and mode twice gives equal pictures.
- **Sources.** The list has each cell that contributes, once and with its own height, and has no
  other. It's in order of grid, then row, then column.
- **Readings.** Every point has one, with no overflow or panic. It's water, dry or uncovered just
  where a peak or trough picture of that unit of ground is. Where a reading is dry or uncovered, an
  average of that unit is too.
- **A reading's range.** It's never above the highest, or below the lowest, of the cells that it
  should blend. Those are the ones whose centers surround the point, apart from any that's dry,
  completely hidden or behind a diagonal wall. So level water reads exactly its level. The code
  clamps its answer to that range, so this doesn't show that the blend is right.
- **Diagonal walls.** If both neighbors beside a point's own cell are dry or completely hidden, the
  reading is exactly that cell's height, whatever is diagonally opposite.
- **Summaries.** After any adding and combining, `summary.at` gives just the heights and times that
  are described above. A cell gives no height or arrival in a frame where it's dry or doesn't
  contribute. The highest and lowest pictures have the same heights as `summary.at`.
- **Order.** Two summaries of the same viewport, band and frames agree at every pixel, bit for bit,
  whatever the order, the repeats or the splitting.
- **More frames** never lower a highest, raise a lowest, or lose or delay an arrival
  (src/run_laws.stet). They can remove a flooding: a quay shows none if the earliest frame has no
  harbor grid yet, and so has coarse sea over it.
- **A summary's refusals.** Exactly the valid viewports and bands are accepted. Combining is refused
  just when the viewports or bands differ, and then changes nothing.

It's also proved that `Scene.new`, and the stepping through cells and pixels, never overflow or
panic, unless memory runs out. The proofs take it from Stet that a parallel loop gives a plain loop's
result.

Only tested:
- **That an average shows water wherever a wet cell contributes, and is near the true mean.** With
  heights of every size, tests find that it's between the least and greatest under the pixel. Its
  error is at most one F32 rounding, plus 5e-14 times the size of the largest. So huge heights that
  cancel lose small ones: 1e20, 3 and -1e20 average to 0. The error grows with the cells under a
  pixel: with a billion rows of them, level water can be off in its last bit.
- **That a reading is the bilinear blend,** in which a neighbor that's left out has no weight and
  every other has its own. Tests hold it to the same error as an average.
- **That a source's `share` is its fraction of the pixel,** which is above 0, at most 1, and exactly 1
  for a cell that fills it.
- **Which error a refused call gives,** and that a stretch is as long as it can be.
- **That a pixel or a cell out of range panics.** That's checked at run time, on every call.
- **That the rest of `Grid.new`, `paint` and `sources`, and a summary's calls, don't panic on valid
  input.** Indexes and integer arithmetic that the compiler can't prove safe are checked at run time.
- **That a summary's memory doesn't grow with its frames,** by test/long_run.stet.
- **That one core gives the same answers as several,** by test/any_cores.stet.
- **That a fine harbor takes at most half as long on four cores as on one,** by slow/busy_cores.stet.
- **That adding a small frame to a large map takes at most four times as long as painting its
  peaks,** by test/large_map.stet for one harbor, and slow/small_frames.stet for other shapes.
- **That a tiny grid doesn't cost a giant one,** by painting a cell of 1 unit inside one of 2^60. The
  other times above are measured, and no test limits them.

The scripts in slow/ need four idle cores, so `stet test --scripts` doesn't run them. Run each by
hand after a change to painting or adding, as in `stet build slow/busy_cores.stet -o tmp/x && tmp/x`.

The tests compare peaks, troughs, averages and sources with a plain model that shares no code with
the package. They check every pixel of random scenes, including crowded ones, long ones and ones with
cells up to 2^57 units wide, and of scenes where 300 grids cross one row. They check readings at the
pixels' corners in such scenes, and at every point of small ones. They compare summaries of random
runs with it after every frame. test/full_size.stet checks about 100 pixels of each full-size picture
and summary, and 400 readings of each scene, against the same model.
