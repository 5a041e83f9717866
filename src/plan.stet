// Shares a picture's work among the cores.
//
// A core takes a whole strip at a time. But one strip can hold most of the work, as when a fine
// harbor lies in an ocean. So the first pass skips such *crowded* strips, and a second pass hands
// out their rows one by one. A parallel loop inside the strip's own turn gets few of the cores.

import parallel
import ./grid { Grid }
import ./span { Span }
import ./strips { Strip, row_has_its_tiles, rows_per_strip }
import ./tiles { Tile }
import ./viewport { Axes }

pub type Plan {
  pub readonly axes: Axes,
  pub readonly passes: Int,
  strips: List<Strip>,
  are_crowded: List<Bool>,
  pub readonly tiles: ProofOnly<List<Tile>>,
}
  claim strips.are_cut(@strips, @axes, @tiles) and @are_crowded.size == @strips.size
  claim @passes == if @are_crowded.has(true) { 2 } else { 1 }

pub fn Plan.new(axes: Axes, grids: [Grid], tiles: [Tile]) -> Plan {
  claim result.axes == axes and result.tiles == tiles

  all_strips = strips.cut(axes, tiles)
  costs = parallel.map(all_strips, strip => cost_of(strip, grids))
  all_work = costs.sum(cost => cost.work)
  are_crowded = costs.map(cost => cost.is_crowded(all_work))
  passes = if are_crowded.has(true) { 2 } else { 1 }
  Plan { axes, passes, strips: all_strips, are_crowded, tiles: proof_only(tiles) }
}

// Returns how many pixels a core takes at a time in a pass.
pub fn Plan.step(self, pass: Int) -> Int {
  (if pass == 0 { min(rows_per_strip, @axes.y.count) } else { 1 }) * @axes.x.count
}

// Returns the strip that begins at a position among the pixels, or none if it's the other pass's.
pub fn Plan.strip_at(self, pass: Int, start: Int) -> Strip? {
  spec end = min(start + @step(pass), @axes.x.count * @axes.y.count)
  proved require 0 <= pass <= 1 and 0 <= start < end and start % @step(pass) == 0
  claim every at in start..end { (@pass_of(at) == pass) == (result is not none) }
  claim if result is some(strip) {
    strip.is_cut_from(@axes, @tiles)
      and strip.rows.start * @axes.x.count == start
      and strip.rows.end * @axes.x.count == end
  }

  row = start / @axes.x.count
  number = row / rows_per_strip
  if @are_crowded[number] != (pass == 1) { return none }
  if pass == 0 { return @strips[number] }

  proof row_has_its_tiles(@tiles, @axes, @strips[number].rows, Span { start: row, end: row + 1 })
  @strips[number].row(row)
}

// The one pass that has the pixel at this position.
pub spec fn Plan.pass_of(self, at: Int) -> Int {
  claim 0 <= result < @passes

  if @are_crowded.get(at / @axes.x.count / rows_per_strip) == true { 1 } else { 0 }
}

// The pixel at this position has had its turn, by the time that a pass gets to `start`.
pub spec fn Plan.has_done(self, at: Int, pass: Int, start: Int) -> Bool {
  @pass_of(at) < pass or (@pass_of(at) == pass and at < start)
}

// Rough times, in units of the time to read one cell. They only decide how the work is shared, and
// never change a pixel.
const pixel_time = 64.0    // To find the cells under one pixel.
const tile_time = 2000.0   // To start on a tile.
const row_time = 10_000.0  // To start on a row that's handed out by itself.

// A strip's `work` is on its cells and tiles, and at least `one_row` of it can't be shared. Its
// rows would take `extra` time if each found its own way across the tiles.
data Cost { work: F64, one_row: F64, extra: F64 }

// The more of the picture's work that a strip has, the longer the other cores would wait for it. So
// the strips of an evenly filled picture stay whole, unless splitting them costs next to nothing.
fn Cost.is_crowded(self, all_work: F64) -> Bool { (@work - @one_row) * @work > @extra * all_work }

fn cost_of(strip: Strip, grids: [Grid]) -> Cost {
  Axes { x, y } = strip.axes
  ground = y.ground_under(strip.rows)
  pixels_per_unit = F64(x.count) / F64(x.ground.size())

  var cost = Cost { work: 0.0, one_row: 0.0, extra: row_time * F64(strip.rows.size()) }
  for tile in strip.tiles {
    grid = grids[tile.grid]
    width = F64(tile.x.overlap(x.ground).size())
    columns = width / F64(grid.x.cell_size)
    work = tile_time + columns * F64(tile.y.overlap(ground).size()) / F64(grid.y.cell_size)
    rows = F64(y.pixels_over(tile.y).overlap(strip.rows).size())

    cost.work += work
    cost.one_row = max(cost.one_row, work / rows)
    cost.extra += (rows - 1.0) * (tile_time + pixel_time * width * pixels_per_unit + columns)
  }

  cost
}
