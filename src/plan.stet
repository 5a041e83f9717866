// Shares a picture's work among the cores.
//
// A core takes a whole strip at a time. But one strip can hold most of the work, as when a fine
// harbor lies in an ocean. So the first pass skips such *crowded* strips, and a second pass hands
// out their rows one by one. A parallel loop inside the strip's own turn gets few of the cores.

import parallel
import ./grid { Grid }
import ./span { Span }
import ./strips { Strip, row_has_its_tiles, rows_per_strip }
import ./tiles { Tile }
import ./viewport { Axes }

type Pass = whole_strips | single_rows

pub type Plan {
  pub readonly axes: Axes,
  strips: List<Strip>,
  passes: List<Pass>,  // The pass that has each strip.
  pub readonly tiles: ProofOnly<List<Tile>>,
}
  claim strips.are_cut(@strips, @axes, @tiles) and @passes.size == @strips.size

pub fn Plan.new(axes: Axes, grids: [Grid], tiles: [Tile]) -> Plan {
  claim result.axes == axes and result.tiles == tiles

  all_strips = strips.cut(axes, tiles)
  costs = parallel.map(all_strips, strip => cost_of(strip, grids))
  all_work = costs.sum(cost => cost.work)
  passes =
    costs.map(cost => if cost.is_crowded(all_work) { Pass.single_rows } else { Pass.whole_strips })
  Plan { axes, strips: all_strips, passes, tiles: proof_only(tiles) }
}

// Takes an item for each pixel, row by row, and calls `work(turn, strip, edit its_items)` on all
// cores. Each pixel is in exactly one call. `turn` says how far the work has got, which the
// caller's invariant can pass to `has_done`.
pub inline fn Plan.each_strip<T: Any>(self, edit items: [T], work: pure fn(Int, Strip, edit [T])) {
  proved require items.size == @axes.x.count * @axes.y.count

  @run(:whole_strips, edit items, work)
  if @passes.has(:single_rows) { @run(:single_rows, edit items, work) }
}

inline fn Plan.run<T: Any>(self, pass: Pass, edit items: [T], work: pure fn(Int, Strip, edit [T])) {
  proved require items.size == @axes.x.count * @axes.y.count

  // A short last strip takes the first pass's count past the last pixel, but never twice as far.
  first_turn = if pass is :whole_strips { 0 } else { 2 * items.size }
  items.parallel_chunks(@step(pass), (start, edit chunk) => {
    strip = @strip_at(pass, start) else return
    work(first_turn + start, strip, edit chunk)
  })
}

// Returns how many pixels a core takes at a time in a pass.
fn Plan.step(self, pass: Pass) -> Int {
  match pass {
    :whole_strips => min(rows_per_strip, @axes.y.count) * @axes.x.count
    :single_rows => @axes.x.count
  }
}

// Returns the strip that begins at a position among the pixels, or none if it's the other pass's.
fn Plan.strip_at(self, pass: Pass, start: Int) -> Strip? {
  spec end = min(start + @step(pass), @axes.x.count * @axes.y.count)
  proved require 0 <= start < end and start % @step(pass) == 0
  claim every at in start..end { (@pass_of(at) == pass) == (result is not none) }
  claim if result is some(strip) {
    strip.is_cut_from(@axes, @tiles)
      and strip.rows.start * @axes.x.count == start
      and strip.rows.end * @axes.x.count == end
  }

  row = start / @axes.x.count
  number = row / rows_per_strip
  if @passes[number] != pass { return none }
  if pass is :whole_strips { return @strips[number] }

  proof row_has_its_tiles(@tiles, @axes, @strips[number].rows, Span { start: row, end: row + 1 })
  @strips[number].row(row)
}

// The one pass that has the pixel at this position.
spec fn Plan.pass_of(self, at: Int) -> Pass {
  @passes.get(at / @axes.x.count / rows_per_strip) else :whole_strips
}

// The pixel at this position comes before a turn. Turns count through all of the pixels' positions
// in the first pass, and then through them again in the second.
pub spec fn Plan.has_done(self, at: Int, turn: Int) -> Bool {
  match @pass_of(at) {
    :whole_strips => at < turn
    :single_rows => 2 * @axes.x.count * @axes.y.count + at < turn
  }
}

// Rough times, in units of the time to read one cell. They only decide how the work is shared, and
// never change a pixel.
const pixel_time = 64.0    // To find the cells under one pixel.
const tile_time = 2000.0   // To start on a tile.
const row_time = 10_000.0  // To start on a row that's handed out by itself.

// A strip's `work` is on its cells and tiles, and at least `one_row` of it can't be shared. Its
// rows would take `extra` time if each found its own way across the tiles.
data Cost { work: F64, one_row: F64, extra: F64 }

// A strip is crowded if splitting it is likely to save more time than the `extra` that it costs.
fn Cost.is_crowded(self, all_work: F64) -> Bool {
  if @work == 0.0 { return false }

  // With a core for each row, the strip would take as long as its slowest one.
  most_saved = @work - @one_row

  // That's only a gain while the other cores have nothing else to do. They get all of it if this
  // strip has all of the picture's work, and next to none if it's one of many alike.
  share_of_work = @work / all_work
  most_saved * share_of_work > @extra
}

fn cost_of(strip: Strip, grids: [Grid]) -> Cost {
  Axes { x, y } = strip.axes
  ground = y.ground_under(strip.rows)
  pixels_per_unit = F64(x.count) / F64(x.ground.size())

  var cost = Cost { work: 0.0, one_row: 0.0, extra: row_time * F64(strip.rows.size()) }
  for tile in strip.tiles {
    grid = grids[tile.grid]
    width = F64(tile.x.overlap(x.ground).size())
    columns = width / F64(grid.x.cell_size)
    work = tile_time + columns * F64(tile.y.overlap(ground).size()) / F64(grid.y.cell_size)
    rows = F64(y.pixels_over(tile.y).overlap(strip.rows).size())

    cost.work += work
    cost.one_row = max(cost.one_row, work / rows)
    cost.extra += (rows - 1.0) * (tile_time + pixel_time * width * pixels_per_unit + columns)
  }

  cost
}
