// Paints the greatest wet height under each pixel. Heights are only compared and copied, so the
// result is exact. Dry cells need no test, since their mark is below all water.
//
// A trough is the peak of the same water turned upside down, so this paints those too.

part proofs/peak

import ./grid { Grid, dry_mark }
import ./proofs/under { Place, is_under, is_under_any, stored_in }
import ./rules { Cell }
import ./span { Span }
import ./stepping { Reach }
import ./strips { Patch, Strip, cells_in_patch, patch_is_sound }
import ./tiles { Tile }

// Peaks point up, and troughs point down.
pub type Direction = up | down

// Turning a height twice gives it back exactly. The marks for dry and uncovered stay as they are.
pub inline fn Direction.turn(self, height: F32) -> F32 {
  if self is :down and height.is_finite() { -height } else { height }
}

// Every pixel has to start as uncovered.
pub fn paint(strip: Strip, grids: [Grid], direction: Direction, edit pixels: [F32]) {
  proved require pixels.size <= (strip.rows.end - strip.rows.start) * strip.axes.x.count
  claim every at, pixel in pixels {
    if (old pixels)[at].is_nan() {
      is_extreme_of(pixel, direction, grids, strip.tiles, strip.place_of(at))
    }
  }

  var painter = Painter {}
  spec var done = 0
  strip.each_patch(grids, patch => {
    // Each pixel is the peak of the tiles that are done.
    invariant every at, pixel in pixels {
      if (old pixels)[at].is_nan() {
        is_turned_peak(pixel, direction, grids, strip.tiles[..done], strip.place_of(at))
      }
    }

    spec before = pixels
    proof patch_is_sound(patch, strip, grids, strip.tiles[done])
    painter.add(patch, direction, edit pixels)
    prove every at, pixel in pixels {
      if (old pixels)[at].is_nan() {
        is_turned_peak(pixel, direction, grids, strip.tiles[..done + 1], strip.place_of(at))
      }
    } by {
      one_more_tile(pixel, before[at], direction, patch, strip, grids, done, at)
    }

    spec done += 1
  })

  if direction is :down { turn_over(edit pixels) }
}

// The pixel is the peak of the tiles' cells under it, or their trough if the direction is down.
// It's still uncovered if there's none.
pub spec fn is_extreme_of(
  pixel: F32,
  direction: Direction,
  grids: [Grid],
  tiles: [Tile],
  place: Place,
) -> Bool {
  is_turned_peak(direction.turn(pixel), direction, grids, tiles, place)
}

// The pixel holds the greatest of those cells once they're turned, and hasn't been turned back.
spec fn is_turned_peak(
  pixel: F32,
  direction: Direction,
  grids: [Grid],
  tiles: [Tile],
  place: Place,
) -> Bool {
  opaque
  (every cell: Cell {
    if is_under_any(grids, tiles, cell, place) { pixel >= direction.turn(stored_in(grids, cell)) }
  })
    and (pixel.is_nan() or any cell: Cell {
      is_under_any(grids, tiles, cell, place)
        and identical(pixel, direction.turn(stored_in(grids, cell)))
    })
}

// For the row of pixels in hand, the peak of each column of cells, and then of each pixel.
type Painter { by_column: List<F32> = [], by_pixel: List<F32> = [] }

// Cells are combined downward first, where whole rows go through vector instructions.
simd fn Painter.add(edit self, patch: Patch, direction: Direction, edit pixels: [F32]) {
  proved require patch.fits()
  proved require every reach in patch.down.reaches { reach.first <= reach.last }
  proved require every reach in patch.across.reaches { reach.first <= reach.last }
  claim every at, pixel in pixels {
    is_painted(pixel, (old pixels)[at], direction, patch, at, patch.down.reaches.size)
  }

  columns = patch.columns()

  for i, rows in patch.down.reaches {
    invariant every at, pixel in pixels {
      is_painted(pixel, (old pixels)[at], direction, patch, at, i)
    }

    invariant i == 0 or are_peaks(@by_pixel, direction, patch, patch.down.reaches[i - 1])

    if not patch.repeats_row(i) {
      combine_down(patch.grid, direction, rows, columns, edit @by_column)
      combine_across(@by_column, columns.start, patch.across.reaches, edit @by_pixel)
    }

    place = patch.pixels_in_row(i)
    raise(edit pixels[place.start..place.end], @by_pixel, :up)
  }
}

inline fn combine_down(
  grid: Grid,
  direction: Direction,
  rows: Reach,
  columns: Span,
  edit by_column: List<F32>,
) {
  proved require rows.first <= rows.last
  claim by_column.size == columns.end - columns.start
  claim every i, peak in by_column {
    is_column_peak(peak, direction, grid, columns.start + i, rows.first, rows.last + 1)
  }

  by_column.clear()
  by_column.extend(grid.cells_in(rows.first, columns))
  if direction is :down { turn_over(edit by_column) }

  for row in rows.first + 1..rows.last + 1 {
    // Choosing here keeps the test out of the loop over the cells.
    match direction {
      :up => raise(edit by_column, grid.cells_in(row, columns), :up)
      :down => raise(edit by_column, grid.cells_in(row, columns), :down)
    }
  }
}

inline fn combine_across(
  by_column: [F32],
  first_column: Int,
  reaches: [Reach],
  edit by_pixel: List<F32>,
) {
  proved require every height in by_column { height >= dry_mark }
  proved require every reach in reaches { reach.first <= reach.last }
  claim by_pixel.size == reaches.size
  claim every i, reach in reaches {
    is_greatest(by_pixel[i], by_column, reach.first - first_column, reach.last - first_column + 1)
  }

  by_pixel.clear()
  for reach in reaches {
    var peak = dry_mark
    spec start = reach.first - first_column
    for seen, height in by_column[reach.first - first_column..=reach.last - first_column] {
      invariant if seen == 0 {
        identical(peak, dry_mark)
      } else {
        is_greatest(peak, by_column, start, start + seen)
      }

      peak = higher(peak, height)
    }

    by_pixel.push(peak)
  }
}

inline fn raise(edit peaks: [F32], heights: [F32], direction: Direction) {
  require peaks.size == heights.size
  claim every i, peak in peaks {
    identical(peak, higher((old peaks)[i], direction.turn(heights[i])))
  }

  for i in 0..peaks.size { peaks[i] = higher(peaks[i], direction.turn(heights[i])) }
}

inline fn turn_over(edit heights: [F32]) {
  claim every i, height in heights { identical(height, Direction.down.turn((old heights)[i])) }

  for i in 0..heights.size { heights[i] = Direction.down.turn(heights[i]) }
}

// An uncovered pixel is NaN, which fails the comparison, so any cell replaces it.
inline fn higher(peak: F32, height: F32) -> F32 {
  if peak > height { peak } else { height }
}
