// The terms that the claims about summaries use. They're written from the rules in README.md, in
// the frames that the caller gave, and know nothing of records or pictures. No function here is
// run.

import ./band { Band }
import ./grid { Grid }
import ./record { Hazard, Reading }
import ./rules { Cell, Spot, contributes, is_peak, water_in }

// One frame of a run, which is a scene's grids and a time.
pub spec data Frame { grids: List<Grid>, time: Int }

// In a frame of that time, a wet cell of that height contributed to the pixel.
pub spec fn was_seen(reading: Reading, frames: [Frame], spot: Spot) -> Bool {
  opaque
  any frame in frames {
    frame.time == reading.time and any cell: Cell {
      contributes(frame.grids, cell, spot)
        and water_in(frame.grids, cell) is some(height)
        and height == reading.height
    }
  }
}

// In a frame of that time, the pixel had cells and all of them were dry.
pub spec fn was_dry(time: Int, frames: [Frame], spot: Spot) -> Bool {
  opaque
  any frame in frames { frame.time == time and is_peak(:dry, frame.grids, spot) }
}

pub spec fn was_never_water(frames: [Frame], spot: Spot) -> Bool {
  every seen: Reading { not was_seen(seen, frames, spot) }
}

pub spec fn is_highest(top: Reading, frames: [Frame], spot: Spot) -> Bool {
  was_seen(top, frames, spot) and every seen: Reading {
    if was_seen(seen, frames, spot) {
      seen.height < top.height or (seen.height == top.height and seen.time >= top.time)
    }
  }
}

pub spec fn is_lowest(bottom: Reading, frames: [Frame], spot: Spot) -> Bool {
  was_seen(bottom, frames, spot) and every seen: Reading {
    if was_seen(seen, frames, spot) {
      seen.height > bottom.height or (seen.height == bottom.height and seen.time >= bottom.time)
    }
  }
}

pub spec fn is_outside(height: F32, band: Band) -> Bool { height > band.high or height < band.low }

pub spec fn is_arrival(arrival: Int?, frames: [Frame], spot: Spot, band: Band) -> Bool {
  (every seen: Reading {
    if was_seen(seen, frames, spot) and is_outside(seen.height, band) {
      arrival is some(time) and time <= seen.time
    }
  })
    and if arrival is some(time) {
      any seen: Reading {
        was_seen(seen, frames, spot) and is_outside(seen.height, band) and seen.time == time
      }
    }
}

pub spec fn is_first_water(time: Int, frames: [Frame], spot: Spot) -> Bool {
  (any seen: Reading { was_seen(seen, frames, spot) and seen.time == time })
    and every seen: Reading {
      if was_seen(seen, frames, spot) { time <= seen.time }
    }
}

pub spec fn is_flooding(flooding: Int?, frames: [Frame], spot: Spot) -> Bool {
  match flooding {
    some(time) => is_first_water(time, frames, spot)
      and any earlier: Int { earlier < time and was_dry(earlier, frames, spot) }
    none => every time: Int {
      if was_dry(time, frames, spot) {
        any seen: Reading { was_seen(seen, frames, spot) and seen.time <= time }
      }
    }
  }
}

pub spec fn is_dry_time(dry_time: Int?, frames: [Frame], spot: Spot) -> Bool {
  (every time: Int {
    if was_dry(time, frames, spot) { dry_time is some(first) and first <= time }
  }) and if dry_time is some(first) { was_dry(first, frames, spot) }
}

// All that a summary says of a pixel is what these frames showed there.
pub spec fn is_hazard(hazard: Hazard, frames: [Frame], spot: Spot, band: Band) -> Bool {
  match hazard {
    :water(wave) => is_highest(wave.highest, frames, spot)
      and is_lowest(wave.lowest, frames, spot)
      and is_arrival(wave.arrival, frames, spot, band)
      and is_flooding(wave.flooding, frames, spot)
      and is_dry_time(wave.dry_time, frames, spot)
      and not identical(wave.highest.height, -0.0)
      and not identical(wave.lowest.height, -0.0)
    :dry => was_never_water(frames, spot) and any time: Int { was_dry(time, frames, spot) }
    :uncovered => was_never_water(frames, spot)
      and every time: Int { not was_dry(time, frames, spot) }
  }
}
