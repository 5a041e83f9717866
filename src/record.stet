// What a summary keeps for one pixel. One frame makes a record, and two records merge into one, so
// adding a frame and combining summaries are the same step.

part proofs/record

import ./band { Band }
import ./grid { dry_mark }
import ./picture { pixel_of, uncovered_mark }
import ./rules { Spot, is_peak, is_trough }
import ./run_rules {
  Frame, is_first_water, is_hazard, is_highest, is_lowest, is_outside, was_dry, was_never_water,
  was_seen,
}

// A wave's highest or lowest water, and the earliest time that it was reached. This isn't a gauge's
// reading, which is a Pixel.
pub data Reading { height: F32, time: Int }

// What the water did at one pixel.
pub data Wave {
  highest: Reading,
  lowest: Reading,
  arrival: Int?,   // When some water was first outside the calm band.
  flooding: Int?,  // When the pixel was first water, if it was dry before that.
  dry_time: Int?,  // When the pixel was first dry, before or after it was water.
}

// A pixel that was never water is `dry` if any frame covered it, and otherwise `uncovered`.
pub type Hazard = water(Wave) | dry | uncovered

// Stands for a time that hasn't come. A frame can have this time too, so it's never tested for,
// and the heights and `has_been_dry` say what has happened.
const no_time = Int.max_value()

// There's one for every pixel, so it uses a picture's marks, which take less room than optionals.
// Until there's water, `highest` is the mark for dry or uncovered, and `lowest` is above all water.
pub type Record {
  highest: F32 = uncovered_mark,
  lowest: F32 = F32.infinity(),
  highest_time: Int = no_time,
  lowest_time: Int = no_time,
  first_outside: Int = no_time,
  first_wet: Int = no_time,
  first_dry: Int = no_time,
  has_been_dry: Bool = false,
}

// The record of no frames.
pub fn Record.new() -> Record { Record {} }

// The record of one frame, from a pixel of its peak picture and of its trough picture.
pub inline fn Record.of(peak: F32, trough: F32, time: Int, band: Band) -> Record {
  if peak.is_nan() { return Record {} }
  if peak == dry_mark {
    return Record { highest: dry_mark, first_dry: time, has_been_dry: true }
  }

  Record {
    highest: unsigned_zero(peak),
    lowest: unsigned_zero(trough),
    highest_time: time,
    lowest_time: time,
    first_outside: if band.holds(trough, peak) { no_time } else { time },
    first_wet: time,
  }
}

// Zero and minus zero tie, so the sign that was kept would depend on the order of the frames.
inline fn unsigned_zero(height: F32) -> F32 {
  if height == 0.0 { 0.0 } else { height }
}

pub inline fn Record.merge(edit self, other: Record) {
  if other.highest.is_nan() { return }

  if @highest.is_nan()
      or other.highest > @highest
      or (other.highest == @highest and other.highest_time < @highest_time) {
    (@highest, @highest_time) = (other.highest, other.highest_time)
  }

  if other.lowest < @lowest or (other.lowest == @lowest and other.lowest_time < @lowest_time) {
    (@lowest, @lowest_time) = (other.lowest, other.lowest_time)
  }

  // Most frames change few records, and one that isn't written needn't go back to memory.
  if other.first_outside < @first_outside { @first_outside = other.first_outside }
  if other.first_wet < @first_wet { @first_wet = other.first_wet }
  if other.has_been_dry and (not @has_been_dry or other.first_dry < @first_dry) {
    (@has_been_dry, @first_dry) = (true, other.first_dry)
  }
}

pub fn Record.hazard(self, band: Band) -> Hazard {
  if @highest.is_nan() { return :uncovered }
  if @highest == dry_mark { return :dry }

  :water(Wave {
    highest: Reading { height: @highest, time: @highest_time },
    lowest: Reading { height: @lowest, time: @lowest_time },
    arrival: if band.holds(@lowest, @highest) { none } else { @first_outside },
    flooding: if @first_dry < @first_wet { @first_wet } else { none },
    dry_time: if @has_been_dry { @first_dry } else { none },
  })
}

// These two give heights as a picture holds them, with its marks for dry and uncovered.
pub fn Record.highest_pixel(self) -> F32 { @highest }

pub fn Record.lowest_pixel(self) -> F32 {
  if @highest > dry_mark { @lowest } else { @highest }
}
