// Why a record that's merged from single frames answers as the rules say.

part of record

// The record is right for these frames, at this pixel.
pub spec fn Record.sums_up(self, frames: [Frame], spot: Spot, band: Band) -> Bool {
  opaque
  @has_heights(frames, spot)
    and @has_first_outside(frames, spot, band)
    and @has_first_dry(frames, spot)
}

spec fn Record.has_heights(self, frames: [Frame], spot: Spot) -> Bool {
  if @highest > dry_mark {
    is_highest(Reading { height: @highest, time: @highest_time }, frames, spot)
      and is_lowest(Reading { height: @lowest, time: @lowest_time }, frames, spot)
      and is_first_water(@first_wet, frames, spot)
      and @lowest.is_finite()
      and not identical(@highest, -0.0)
      and not identical(@lowest, -0.0)
  } else {
    was_never_water(frames, spot)
      and @lowest == F32.infinity()
      and @first_wet == no_time
      and @highest.is_nan() == every time: Int { not was_dry(time, frames, spot) }
  }
}

spec fn Record.has_first_outside(self, frames: [Frame], spot: Spot, band: Band) -> Bool {
  (every seen: Reading {
    if was_seen(seen, frames, spot) and is_outside(seen.height, band) {
      @first_outside <= seen.time
    }
  })
    and (@first_outside == no_time or any seen: Reading {
      was_seen(seen, frames, spot) and is_outside(seen.height, band) and seen.time == @first_outside
    })
}

spec fn Record.has_first_dry(self, frames: [Frame], spot: Spot) -> Bool {
  (every time: Int {
    if was_dry(time, frames, spot) { @has_been_dry and @first_dry <= time }
  }) and if @has_been_dry { was_dry(@first_dry, frames, spot) } else { @first_dry == no_time }
}

pub proof fn no_frames(spot: Spot, band: Band) { claim Record.new().sums_up([], spot, band) }

pub proof fn one_frame(peak: F32, trough: F32, frame: Frame, spot: Spot, band: Band) {
  require is_peak(pixel_of(peak), frame.grids, spot), is_trough(pixel_of(trough), frame.grids, spot)
  require Int.min_value() <= frame.time <= Int.max_value(), band.low <= band.high
  claim Record.of(peak, trough, frame.time, band).sums_up([frame], spot, band)

  prove every seen: Reading {
    if was_seen(seen, [frame], spot) {
      seen.time == frame.time and dry_mark < trough <= seen.height <= peak
    }
  }

  prove was_dry(frame.time, [frame], spot) == (peak == dry_mark)

  if peak > dry_mark {
    prove was_seen(Reading { height: unsigned_zero(peak), time: frame.time }, [frame], spot)
  }
}

// A claim can't call `merge`, since it edits its record. Doing that in place is faster.
pub fn Record.merged(self, other: Record) -> Record {
  var record = self
  record.merge(other)
  record
}

pub proof fn more_frames(
  a: Record,
  a_frames: [Frame],
  b: Record,
  b_frames: [Frame],
  spot: Spot,
  band: Band,
) {
  require a.sums_up(a_frames, spot, band), b.sums_up(b_frames, spot, band)
  claim a.merged(b).sums_up(a_frames + b_frames, spot, band)

  frames = a_frames + b_frames
  prove every seen: Reading {
    was_seen(seen, frames, spot)
      == (was_seen(seen, a_frames, spot) or was_seen(seen, b_frames, spot))
  }

  prove every time: Int {
    was_dry(time, frames, spot) == (was_dry(time, a_frames, spot) or was_dry(time, b_frames, spot))
  }
}

pub proof fn reads_right(record: Record, frames: [Frame], spot: Spot, band: Band) {
  require record.sums_up(frames, spot, band), band.low <= band.high
  claim is_hazard(record.hazard(band), frames, spot, band)
}
