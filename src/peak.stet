// Paints the greatest wet height under each pixel. Heights are only compared and copied, so the
// result is exact. Dry cells need no test, since their mark is below all water.

import ./grid { Grid, dry_mark }
import ./stepping { Reach }
import ./strips { Patch, Strip }

// Every pixel has to start as uncovered.
pub fn paint(strip: Strip, grids: [Grid], edit pixels: [F32]) {
  var painter = Painter {}
  strip.each_patch(grids, patch => painter.add(patch, edit pixels))
}

// For the row of pixels in hand, the peak of each column of cells, and then of each pixel.
type Painter { by_column: List<F32> = [], by_pixel: List<F32> = [] }

// Cells are combined downward first, where whole rows go through vector instructions.
simd fn Painter.add(edit self, patch: Patch, edit pixels: [F32]) {
  columns = patch.columns()

  for i, rows in patch.down.reaches {
    if not patch.repeats_row(i) {
      @by_column.clear()
      @by_column.extend(patch.grid.cells_in(rows.first, columns))
      for row in rows.first + 1..=rows.last {
        raise(edit @by_column, patch.grid.cells_in(row, columns))
      }

      combine_across(@by_column, columns.start, patch.across.reaches, edit @by_pixel)
    }

    place = patch.pixels_in_row(i)
    raise(edit pixels[place.start..place.end], @by_pixel)
  }
}

inline fn combine_across(
  by_column: [F32],
  first_column: Int,
  reaches: [Reach],
  edit by_pixel: List<F32>,
) {
  by_pixel.clear()
  for reach in reaches {
    var peak = dry_mark
    for height in by_column[reach.first - first_column..=reach.last - first_column] {
      peak = higher(peak, height)
    }

    by_pixel.push(peak)
  }
}

inline fn raise(edit peaks: [F32], heights: [F32]) {
  require peaks.size == heights.size

  for i in 0..peaks.size { peaks[i] = higher(peaks[i], heights[i]) }
}

// An uncovered pixel is NaN, which fails the comparison, so any cell replaces it.
inline fn higher(peak: F32, height: F32) -> F32 {
  if peak > height { peak } else { height }
}
