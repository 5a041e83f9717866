// Paints the mean height of the water under each pixel, weighted by area. Sums are kept in 64 bits,
// and each pixel is rounded to 32 bits once, at the end.

part proofs/average

import ./grid { Grid, dry_mark }
import ./mean { Measure, column_sum, columns_sum, is_shown, mean_of, tile_sum, total, waterless }
import ./picture { uncovered_mark }
import ./proofs/under { Place }
import ./span { Span }
import ./stepping { Reach, Run, Walk, run_under }
import ./strips { Patch, Strip, patch_is_sound }

// Every pixel has to start as uncovered.
pub fn paint(strip: Strip, grids: [Grid], edit pixels: [F32]) {
  proved require pixels.size <= (strip.rows.end - strip.rows.start) * strip.axes.x.count
  claim every at, pixel in pixels {
    if identical((old pixels)[at], uncovered_mark) {
      identical(pixel, mean_of(grids, strip.tiles, strip.place_of(at)))
    }
  }

  var painter = Painter {}
  painter.totals.reset(pixels.size)
  spec var done = 0
  strip.each_patch(grids, patch => {
    // The totals are those of the tiles that are done.
    invariant painter.totals.areas.size == pixels.size
    invariant every at, pixel in pixels {
      is_summed(painter.totals, pixel, (old pixels)[at], strip, grids, done, at)
    }

    proof patch_is_sound(patch, strip, grids, strip.tiles[done])
    painter.add(patch, edit pixels)
    spec done += 1
  })

  painter.totals.write_means(edit pixels)
}

// For each of a run of places, its wet area and the sum of height times area over that.
type Sums { volumes: List<F64> = [], areas: List<F64> = [] } where volumes.size == areas.size

// `by_column` and `by_pixel` are for the row of pixels in hand, and `totals` for the whole strip.
type Painter { by_column: Sums = Sums {}, by_pixel: Sums = Sums {}, totals: Sums = Sums {} }

// Cells are combined downward first, where whole rows go through vector instructions.
simd fn Painter.add(edit self, patch: Patch, edit pixels: [F32]) {
  proved require patch.fits() and @totals.areas.size == pixels.size
  proved require every reach in patch.down.reaches { reach.first <= reach.last }
  claim @totals.areas.size == pixels.size
  claim every at, pixel in pixels {
    is_added(@totals, old @totals, pixel, (old pixels)[at], patch, at, patch.down.reaches.size)
  }

  columns = patch.columns()

  for i, rows in patch.down.reaches {
    invariant every at, pixel in pixels {
      is_added(@totals, old @totals, pixel, (old pixels)[at], patch, at, i)
    }

    invariant i == 0 or are_tile_sums(@by_pixel, patch, patch.down.reaches[i - 1])

    if not patch.repeats_row(i) {
      @by_column.combine_down(patch.grid, rows, patch.down.cell_ticks, columns)
      @by_pixel.combine_across(@by_column, columns.start, patch.across)
      proof columns_make_tile_sums(@by_pixel, @by_column, patch, rows, columns)
    }

    // These pixels are covered, so they're dry unless some tile gives them water.
    place = patch.pixels_in_row(i)
    pixels[place.start..place.end].fill(dry_mark)
    @totals.add_at(place.start, @by_pixel)
  }
}

inline fn Sums.reset(edit self, size: Size) {
  claim @areas.size == size and every i in 0..size { @holds(i, 0.0, 0.0) }

  @volumes.clear()
  @volumes.grow_to(size, 0.0)
  @areas.clear()
  @areas.grow_to(size, 0.0)
}

inline fn Sums.combine_down(edit self, grid: Grid, rows: Reach, cell_ticks: Int, columns: Span) {
  proved require rows.first <= rows.last
  claim are_column_sums(self, grid, columns, rows.run(cell_ticks), rows.last + 1)

  @reset(columns.size())
  for row in rows.first..rows.last + 1 {
    invariant are_column_sums(self, grid, columns, rows.run(cell_ticks), row)

    @add_cells(grid.cells_in(row, columns), F64(rows.ticks_of(row, cell_ticks)))
  }
}

inline fn Sums.add_cells(edit self, cells: [F32], weight: F64) {
  require cells.size == @areas.size
  claim @areas.size == cells.size and every i, cell in cells {
    @holds(
      i,
      (old @volumes)[i] + if cell > dry_mark { F64(cell) * weight } else { 0.0 },
      (old @areas)[i] + if cell > dry_mark { weight } else { 0.0 },
    )
  }

  for i, cell in cells {
    is_wet = cell > dry_mark
    @volumes[i] += if is_wet { F64(cell) * weight } else { 0.0 }
    @areas[i] += if is_wet { weight } else { 0.0 }
  }
}

inline fn Sums.combine_across(edit self, by_column: Sums, first_column: Int, across: Walk) {
  claim @areas.size == across.reaches.size
  claim every i, reach in across.reaches {
    is_weighed(self, i, by_column, first_column, reach.run(across.cell_ticks))
  }

  @reset(across.reaches.size)
  whole = F64(across.cell_ticks)

  for i, reach in across.reaches {
    (first, last) = (reach.first - first_column, reach.last - first_column)
    var volume = 0.0, area = 0.0
    for column in first + 1..last {
      invariant identical(volume, sum_of(by_column.volumes, first + 1, column))
      invariant identical(area, sum_of(by_column.areas, first + 1, column))

      volume += by_column.volumes[column]
      area += by_column.areas[column]
    }

    (head, tail) = (F64(reach.head), F64(reach.tail))
    @volumes[i] = head * by_column.volumes[first] + whole * volume + tail * by_column.volumes[last]
    @areas[i] = head * by_column.areas[first] + whole * area + tail * by_column.areas[last]
  }
}

inline fn Sums.add_at(edit self, start: Size, more: Sums) {
  require start + more.areas.size <= @areas.size
  claim @areas.size == old @areas.size and every at in 0..@areas.size {
    if start <= at < start + more.areas.size {
      @holds(
        at,
        (old @volumes)[at] + more.volumes[at - start],
        (old @areas)[at] + more.areas[at - start],
      )
    } else {
      @holds(at, (old @volumes)[at], (old @areas)[at])
    }
  }

  for i in 0..more.areas.size {
    @volumes[start + i] += more.volumes[i]
    @areas[start + i] += more.areas[i]
  }
}

// A pixel with no wet area is left as it is.
simd fn Sums.write_means(self, edit pixels: [F32]) {
  require pixels.size == @areas.size
  claim every i, pixel in pixels {
    identical(pixel, if @areas[i] > 0.0 { F32(@volumes[i] / @areas[i]) } else { (old pixels)[i] })
  }

  for i in 0..pixels.size {
    mean = F32(@volumes[i] / @areas[i])
    pixels[i] = if @areas[i] > 0.0 { mean } else { pixels[i] }
  }
}
