// Paints the mean height of the water under each pixel, weighted by area. Sums are kept in 64 bits,
// and each pixel is rounded to 32 bits once, at the end.

import ./grid { Grid, dry_mark }
import ./stepping { Walk }
import ./strips { Patch, Strip }

// Every pixel has to start as uncovered.
pub fn paint(strip: Strip, grids: [Grid], edit pixels: [F32]) {
  var painter = Painter {}
  painter.totals.reset(pixels.size)
  strip.each_patch(grids, patch => painter.add(patch, edit pixels))
  painter.totals.write_means(edit pixels)
}

// For each of a run of places, its wet area and the sum of height times area over that.
type Sums { volumes: List<F64> = [], areas: List<F64> = [] } where volumes.size == areas.size

// `by_column` and `by_pixel` are for the row of pixels in hand, and `totals` for the whole strip.
type Painter { by_column: Sums = Sums {}, by_pixel: Sums = Sums {}, totals: Sums = Sums {} }

// Cells are combined downward first, where whole rows go through vector instructions.
simd fn Painter.add(edit self, patch: Patch, edit pixels: [F32]) {
  columns = patch.columns()

  for i, rows in patch.down.reaches {
    if not patch.repeats_row(i) {
      @by_column.reset(columns.size())
      for row in rows.first..=rows.last {
        ticks = rows.ticks_of(row, patch.down.cell_ticks)
        @by_column.add_cells(patch.grid.cells_in(row, columns), F64(ticks))
      }

      @by_pixel.combine_across(@by_column, columns.start, patch.across)
    }

    // These pixels are covered, so they're dry unless some tile gives them water.
    place = patch.pixels_in_row(i)
    pixels[place.start..place.end].fill(dry_mark)
    @totals.add_at(place.start, @by_pixel)
  }
}

inline fn Sums.reset(edit self, size: Size) {
  @volumes.clear()
  @volumes.grow_to(size, 0.0)
  @areas.clear()
  @areas.grow_to(size, 0.0)
}

inline fn Sums.add_cells(edit self, cells: [F32], weight: F64) {
  require cells.size == @areas.size

  for i, cell in cells {
    is_wet = cell > dry_mark
    @volumes[i] += if is_wet { F64(cell) * weight } else { 0.0 }
    @areas[i] += if is_wet { weight } else { 0.0 }
  }
}

inline fn Sums.combine_across(edit self, by_column: Sums, first_column: Int, across: Walk) {
  @reset(across.reaches.size)
  whole = F64(across.cell_ticks)

  for i, reach in across.reaches {
    (first, last) = (reach.first - first_column, reach.last - first_column)
    var volume = 0.0, area = 0.0
    for column in first + 1..last {
      volume += by_column.volumes[column]
      area += by_column.areas[column]
    }

    (head, tail) = (F64(reach.head), F64(reach.tail))
    @volumes[i] = head * by_column.volumes[first] + whole * volume + tail * by_column.volumes[last]
    @areas[i] = head * by_column.areas[first] + whole * area + tail * by_column.areas[last]
  }
}

inline fn Sums.add_at(edit self, start: Size, more: Sums) {
  require start + more.areas.size <= @areas.size

  for i in 0..more.areas.size {
    @volumes[start + i] += more.volumes[i]
    @areas[start + i] += more.areas[i]
  }
}

// A pixel with no wet area is left as it is.
simd fn Sums.write_means(self, edit pixels: [F32]) {
  require pixels.size == @areas.size

  for i in 0..pixels.size {
    mean = F32(@volumes[i] / @areas[i])
    pixels[i] = if @areas[i] > 0.0 { mean } else { pixels[i] }
  }
}
