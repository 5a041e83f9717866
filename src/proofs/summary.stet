// Why strips that are each merged right make a summary that keeps the rules.

part of summary

// The pixel that has this position in a list that goes row by row.
spec fn spot_at(view: Viewport, at: Int) -> Spot {
  Spot { view, column: at.floor_mod(max(view.columns, 1)), row: at.floor_div(max(view.columns, 1)) }
}

spec fn is_right(record: Record, frames: [Frame], view: Viewport, band: Band, at: Int) -> Bool {
  opaque
  record.sums_up(frames, spot_at(view, at), band)
}

// The records that have had their turn have the new frame, and the others are untouched.
spec fn is_added_up_to(
  records: [Record],
  before: Summary,
  frame: Frame,
  plan: Plan,
  turn: Int,
) -> Bool {
  records.size == before.records.size and every at, record in records {
    if plan.has_done(at, turn) {
      is_right(record, before.frames + [frame], before.view, before.band, at)
    } else {
      identical(record, before.records[at])
    }
  }
}

// The records are what they were, with the strip's peaks and troughs merged in. A strip with no
// tiles has none to merge.
spec fn are_merged(
  records: [Record],
  was: [Record],
  strip: Strip,
  grids: [Grid],
  time: Int,
  band: Band,
) -> Bool {
  require Int.min_value() <= time <= Int.max_value()

  records.size == was.size and every at, record in records {
    if strip.tiles.is_empty() {
      identical(record, was[at])
    } else {
      any top: F32 {
        any bottom: F32 {
          are_extremes(top, bottom, strip, grids, at)
            and identical(record, was[at].merged(Record.of(top, bottom, time, band)))
        }
      }
    }
  }
}

// These are the peak and the trough of one of the strip's pixels.
spec fn are_extremes(top: F32, bottom: F32, strip: Strip, grids: [Grid], at: Int) -> Bool {
  is_extreme_of(top, :up, grids, strip.tiles, strip.place_of(at))
    and is_extreme_of(bottom, :down, grids, strip.tiles, strip.place_of(at))
}

// Once a strip is merged into the summary's records for it, they're right for one more frame.
proof fn one_more_frame(
  records: [Record],
  summary: Summary,
  scene: Scene,
  time: Int,
  strip: Strip,
) {
  spec (view, band) = (summary.view, summary.band)
  spec frames = summary.frames + [Frame { grids: scene.grids, time }]
  spec start = strip.rows.start * view.columns

  require Int.min_value() <= time <= Int.max_value()
  require strip.is_cut_from(summary.axes, scene.tiles)
  require 0 <= start, start + records.size == strip.rows.end * view.columns <= summary.records.size

  spec was = summary.records[start..start + records.size]

  require are_merged(records, was, strip, scene.grids, time, band)

  claim every at, record in records { is_right(record, frames, view, band, start + at) } by {
    if strip.tiles.is_empty() {
      one_more_pixel(uncovered_mark, uncovered_mark, summary, scene, time, strip, at)
    }

    prove every top: F32 {
      every bottom: F32 {
        if are_extremes(top, bottom, strip, scene.grids, at) {
          is_right(
            was[at].merged(Record.of(top, bottom, time, band)),
            frames,
            view,
            band,
            start + at,
          )
        }
      }
    } by {
      one_more_pixel(top, bottom, summary, scene, time, strip, at)
    }
  }
}

// `at` is the pixel's position in the strip.
proof fn one_more_pixel(
  top: F32,
  bottom: F32,
  summary: Summary,
  scene: Scene,
  time: Int,
  strip: Strip,
  at: Int,
) {
  spec (view, band) = (summary.view, summary.band)
  spec frame = Frame { grids: scene.grids, time }
  spec position = strip.rows.start * view.columns + at

  require Int.min_value() <= time <= Int.max_value()
  require strip.is_cut_from(summary.axes, scene.tiles)
  require 0 <= at < (strip.rows.end - strip.rows.start) * view.columns
  require 0 <= position < summary.records.size
  require are_extremes(top, bottom, strip, scene.grids, at)

  spec latest = Record.of(top, bottom, time, band)
  claim is_right(
    summary.records[position].merged(latest),
    summary.frames + [frame],
    view,
    band,
    position,
  )

  spot = spot_at(view, position)
  painted_strip(top, :up, scene, strip, at, spot)
  painted_strip(bottom, :down, scene, strip, at, spot)
  one_frame(top, bottom, frame, spot, band)
  more_frames(summary.records[position], summary.frames, latest, [frame], spot, band)
}

proof fn sees_as_much(summary: Summary, other: Summary, spot: Spot) {
  require has_all_frames_of(summary, other)
  claim every seen: Reading {
    if was_seen(seen, other.frames, spot) { was_seen(seen, summary.frames, spot) }
  }

  claim every time: Int {
    if was_dry(time, other.frames, spot) { was_dry(time, summary.frames, spot) }
  }
}
