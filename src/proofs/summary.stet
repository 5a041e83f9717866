// Why strips that are each merged right make a summary that keeps the rules.

part of summary

// The pixel that has this position in a list that goes row by row.
spec fn spot_at(view: Viewport, at: Int) -> Spot {
  Spot { view, column: at.floor_mod(max(view.columns, 1)), row: at.floor_div(max(view.columns, 1)) }
}

spec fn is_right(record: Record, frames: [Frame], view: Viewport, band: Band, at: Int) -> Bool {
  opaque
  record.sums_up(frames, spot_at(view, at), band)
}

// The records that have had their turn have the new frame, and the others are untouched.
spec fn is_added_up_to(
  records: [Record],
  before: Summary,
  frame: Frame,
  plan: Plan,
  pass: Int,
  start: Int,
) -> Bool {
  records.size == before.records.size and every at, record in records {
    if plan.has_done(at, pass, start) {
      is_right(record, before.frames + [frame], before.view, before.band, at)
    } else {
      identical(record, before.records[at])
    }
  }
}

// If the record `was` the summary's at this position, it's now right for one more frame.
spec fn gains(record: Record, was: Record, summary: Summary, frame: Frame, at: Int) -> Bool {
  0 <= at < summary.records.size
    and if identical(was, summary.records[at]) {
      is_right(record, summary.frames + [frame], summary.view, summary.band, at)
    }
}

// `start` is where the strip begins in the summary, and `at` is the pixel's position in the strip.
proof fn one_more_frame(
  record: Record,
  peak_pixel: F32,
  trough_pixel: F32,
  summary: Summary,
  scene: Scene,
  time: Int,
  strip: Strip,
  start: Int,
  at: Int,
) {
  spec (view, band) = (summary.view, summary.band)
  spec frame = Frame { grids: scene.grids, time }

  require Int.min_value() <= time <= Int.max_value()
  require strip.is_cut_from(summary.axes, scene.tiles)
  require 0 <= start, start == strip.rows.start * view.columns
  require 0 <= at < (strip.rows.end - strip.rows.start) * view.columns,
    start + at < summary.records.size
  require is_extreme_of(peak_pixel, :up, scene.grids, strip.tiles, strip.place_of(at))
  require is_extreme_of(trough_pixel, :down, scene.grids, strip.tiles, strip.place_of(at))

  claim gains(
    record.merged(Record.of(peak_pixel, trough_pixel, time, band)),
    record,
    summary,
    frame,
    start + at,
  )

  spot = spot_at(view, start + at)
  painted_strip(peak_pixel, :up, scene, strip, at, spot)
  painted_strip(trough_pixel, :down, scene, strip, at, spot)
  one_frame(peak_pixel, trough_pixel, frame, spot, band)
  latest = Record.of(peak_pixel, trough_pixel, time, band)
  more_frames(summary.records[start + at], summary.frames, latest, [frame], spot, band)
}

proof fn sees_as_much(summary: Summary, other: Summary, spot: Spot) {
  require has_all_frames_of(summary, other)
  claim every seen: Reading {
    if was_seen(seen, other.frames, spot) { was_seen(seen, summary.frames, spot) }
  }

  claim every time: Int {
    if was_dry(time, other.frames, spot) { was_dry(time, summary.frames, spot) }
  }
}
