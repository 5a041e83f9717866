// Why strips that are each merged right make a summary that keeps the rules.

part of summary

// The pixel that has this position in a list that goes row by row.
spec fn spot_at(view: Viewport, at: Int) -> Spot {
  Spot { view, column: at.floor_mod(max(view.columns, 1)), row: at.floor_div(max(view.columns, 1)) }
}

spec fn is_right(record: Record, frames: [Snapshot], view: Viewport, band: Band, at: Int) -> Bool {
  opaque
  record.sums_up(frames, spot_at(view, at), band)
}

// `start` is where the strip begins in the summary, and `at` is the pixel's position in the strip.
proof fn one_more_frame(
  record: Record,
  peak_pixel: F32,
  trough_pixel: F32,
  summary: Summary,
  scene: Scene,
  time: Int,
  strip: Strip,
  start: Int,
  at: Int,
) {
  spec (view, band) = (summary.view, summary.band)
  spec number = strip.rows.start / rows_per_strip
  spec frame = Snapshot { grids: scene.grids, time }

  require Int.min_value() <= time <= Int.max_value()
  require strip.frame == summary.axes, strip.rows.start == number * rows_per_strip
  require strip.tiles == scene.tiles.filter(tile => shows_in(tile, strip.frame, number))
  require 0 <= start, start == strip.rows.start * view.columns
  require 0 <= at < rows_per_strip * view.columns, start + at < summary.records.size
  require identical(record, summary.records[start + at])
  require peak.is_peak_of(peak_pixel, :up, scene.grids, strip.tiles, strip.place_of(at))
  require peak.is_peak_of(
    Direction.down.turn(trough_pixel),
    :down,
    scene.grids,
    strip.tiles,
    strip.place_of(at),
  )

  claim is_right(
    record.merged(Record.of(peak_pixel, trough_pixel, time, band)),
    summary.frames + [frame],
    view,
    band,
    start + at,
  )

  spot = spot_at(view, start + at)
  painted_strip(peak_pixel, :up, scene, strip, number, at, spot)
  painted_strip(trough_pixel, :down, scene, strip, number, at, spot)
  one_frame(peak_pixel, trough_pixel, frame, spot, band)
  latest = Record.of(peak_pixel, trough_pixel, time, band)
  more_frames(record, summary.frames, latest, [frame], spot, band)
}

proof fn sees_as_much(summary: Summary, other: Summary, spot: Spot) {
  require has_all_frames_of(summary, other)
  claim every seen: Reading {
    if was_seen(seen, other.frames, spot) { was_seen(seen, summary.frames, spot) }
  }

  claim every time: Int {
    if was_dry(time, other.frames, spot) { was_dry(time, summary.frames, spot) }
  }
}
