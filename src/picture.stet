// A painted picture of water heights.

import ./grid { dry_mark }

// A pixel is `dry` if it has cells under it but none is wet, and `uncovered` if it has no cells.
pub type Pixel = water(F32) | dry | uncovered

pub const uncovered_mark = F32.nan()

// `heights` is for drawing in bulk. It goes row by row, and has a finite number for water, minus
// infinity for a dry pixel, and NaN for an uncovered one.
pub type Picture {
  pub readonly columns: Int,
  pub readonly rows: Int,
  pub readonly heights: List<F32>,
}
  claim @heights.size == @columns * @rows

internal fn Picture.new(columns: Int, rows: Int, take heights: List<F32>) -> Picture {
  require heights.size == columns * rows

  Picture { columns, rows, heights }
}

pub fn Picture.at(self, column: Int, row: Int) -> Pixel {
  require 0 <= column < @columns, 0 <= row < @rows
  claim never panics

  pixel_of(@heights[row * @columns + column])
}

internal fn pixel_of(height: F32) -> Pixel {
  if height.is_nan() { :uncovered } else if height == dry_mark { :dry } else { :water(height) }
}

// Nothing that `at` can't see makes pictures differ, and all that it can see does.
pub proof fn pictures_are_equal_just_when_their_pixels_are(a: Picture, b: Picture) {
  claim (a == b)
    == (a.columns == b.columns and a.rows == b.rows and every row in 0..a.rows {
      every column in 0..a.columns { a.at(column, row) == b.at(column, row) }
    })
}
