// A painted picture of water heights.

import ./grid { dry_mark }

// A pixel is `dry` if it has cells under it but none is wet, and `uncovered` if it has no cells.
pub type Pixel = water(F32) | dry | uncovered

pub const uncovered_mark = F32.nan()

// `heights` is for drawing in bulk. It goes row by row, and has a finite number for water, minus
// infinity for a dry pixel, and NaN for an uncovered one.
pub type Picture {
  pub readonly columns: Int,
  pub readonly rows: Int,
  pub readonly heights: List<F32>,

  // Only a record with a private field can have its own `equals`. This one takes no memory.
  has_own_equals: () = (),
}
  claim @columns > 0 and @rows > 0 and @heights.size == @columns * @rows

// Comparing the lists wouldn't do, since the mark for an uncovered pixel doesn't equal itself.
Picture is Equal {
  fn equals(self, other: Self) -> Bool {
    @columns == other.columns and @rows == other.rows and every at, height in @heights {
      height == other.heights[at] or (height.is_nan() and other.heights[at].is_nan())
    }
  }
}

internal fn Picture.new(columns: Int, rows: Int, take heights: List<F32>) -> Picture {
  require columns > 0, rows > 0, heights.size == columns * rows

  Picture { columns, rows, heights }
}

pub fn Picture.at(self, column: Int, row: Int) -> Pixel {
  require 0 <= column < @columns, 0 <= row < @rows
  claim never panics

  pixel_of(@heights[row * @columns + column])
}

internal fn pixel_of(height: F32) -> Pixel {
  if height.is_nan() { :uncovered } else if height == dry_mark { :dry } else { :water(height) }
}
