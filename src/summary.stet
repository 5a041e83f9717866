// Sums up the frames of a run, pixel by pixel. A frame is a scene and a time.

part run_laws, proofs/summary

import parallel
import ./band { Band, BandError }
import ./grid { Grid }
import ./peak { Direction, is_extreme_of }
import ./picture { Picture, Pixel, uncovered_mark }
import ./plan { Plan }
import ./record { Hazard, Reading, Record, more_frames, no_frames, one_frame, reads_right }
import ./rules { Spot }
import ./run_rules { Frame, is_hazard, was_dry, was_seen }
import ./scene { Scene, painted_strip }
import ./strips { Strip }
import ./viewport { Axes, Viewport, ViewportError, is_valid }

// It has one record for each pixel, row by row, and keeps nothing else of a frame.
pub type Summary {
  pub readonly view: Viewport,
  pub readonly band: Band,
  axes: Axes,
  records: List<Record>,

  // The frames that have been added. Only proofs have this, so it takes no memory.
  frames: ProofOnly<List<Frame>> = proof_only([]),
}
  claim @axes.is_of(@view) and @band.low <= @band.high
  claim @records.size == @view.columns * @view.rows
  claim every at, record in @records { is_right(record, @frames, @view, @band, at) }

// Starts a summary with no frames.
pub fn Summary.new(view: Viewport, band: Band) -> Summary fails ViewportError | BandError {
  claim succeeds
    == (is_valid(view) and band.low.is_finite() and band.high.is_finite() and band.low <= band.high)
  claim if succeeds {
    result.view == view and result.band == band and result.frames.is_empty()
  }

  axes = Axes.new(view)
  band.check()
  prove every at: Int { is_right(Record.new(), [], view, band, at) } by {
    no_frames(spot_at(view, at), band)
  }

  Summary { view, band, axes, records: List.filled(view.columns * view.rows, Record.new()) }
}

// Adds a frame, on all cores. Frames can come in any order, share a time and have any grids.
pub fn Summary.add(edit self, scene: Scene, time: Int) {
  spec frame = Frame { grids: scene.grids, time }
  claim identical(@frames, old @frames + [frame])
  claim @view == old @view and @band == old @band

  before: ProofOnly<Summary> = proof_only(self)
  plan = Plan.new(@axes, scene.grids, scene.tiles)

  plan.each_strip(edit @records, (turn, strip, edit records) => {
    invariant is_added_up_to(@records, before, frame, plan, turn)

    add_strip(edit records, strip, scene.grids, time, @band)
    proof one_more_frame(records, before, scene, time, strip)
  })

  @frames = proof_only(@frames + [frame])
}

// Each strip is merged while its pixels are still in the cache, and no whole picture is made.
fn add_strip(edit records: [Record], strip: Strip, grids: [Grid], time: Int, band: Band) {
  proved require records.size <= (strip.rows.end - strip.rows.start) * strip.axes.x.count
  claim are_merged(records, old records, strip, grids, time, band)

  // A small frame has nothing in most of a large map's strips.
  if strip.tiles.is_empty() { return }

  peaks = paint_strip(strip, grids, :up, records.size)
  troughs = paint_strip(strip, grids, :down, records.size)
  merge_pixels(edit records, peaks, troughs, time, band)
}

fn paint_strip(strip: Strip, grids: [Grid], direction: Direction, size: Size) -> List<F32> {
  proved require size <= (strip.rows.end - strip.rows.start) * strip.axes.x.count
  claim result.size == size and every at, pixel in result {
    is_extreme_of(pixel, direction, grids, strip.tiles, strip.place_of(at))
  }

  var pixels = List.filled(size, uncovered_mark)
  peak.paint(strip, grids, direction, edit pixels)
  pixels
}

// An uncovered pixel would change nothing, so this jumps over them.
fn merge_pixels(edit records: [Record], peaks: [F32], troughs: [F32], time: Int, band: Band) {
  require peaks.size == records.size, troughs.size == records.size
  claim every i, record in records {
    identical(record, (old records)[i].merged(Record.of(peaks[i], troughs[i], time, band)))
  }

  var at: Size = 0
  while at < records.size {
    invariant every i in at..records.size { identical(records[i], (old records)[i]) }
    invariant every i in 0..at {
      identical(records[i], (old records)[i].merged(Record.of(peaks[i], troughs[i], time, band)))
    }

    if peaks[at].is_nan() {
      at = next_covered(peaks, at)
    } else {
      records[at].merge(Record.of(peaks[at], troughs[at], time, band))
      at += 1
    }
  }
}

// Returns the position of the first covered pixel after `from`, or the end if there's none.
simd fn next_covered(pixels: [F32], from: Size) -> Size {
  require from < pixels.size
  claim from < result <= pixels.size and every at in from + 1..result { pixels[at].is_nan() }

  for at in from + 1..pixels.size {
    if not pixels[at].is_nan() { return at }
  }

  pixels.size
}

pub type CombineError = different_viewports | different_bands

CombineError is Shown {
  fn text(self) -> Text {
    match self {
      :different_viewports => "summaries with different viewports can't be combined"
      :different_bands => "summaries with different calm bands can't be combined"
    }
  }
}

// Adds all of the other summary's frames to this one. A refusal changes nothing.
pub fn Summary.combine(edit self, other: Summary) fails CombineError {
  claim succeeds == (other.view == old @view and other.band == old @band)
  claim if succeeds {
    identical(@frames, old @frames + other.frames)
  } else {
    identical(self, old self)
  }

  claim @view == old @view and @band == old @band

  if other.view != @view { fail :different_viewports }
  if other.band != @band { fail :different_bands }

  spec before = @records
  @records.parallel_each((at, edit record) => {
    invariant every i in at..@records.size { identical(@records[i], before[i]) }
    invariant every i in 0..at {
      is_right(@records[i], @frames + other.frames, @view, @band, i)
    }

    proof more_frames(record, @frames, other.records[at], other.frames, spot_at(@view, at), @band)
    record.merge(other.records[at])
  })

  @frames = proof_only(@frames + other.frames)
}

pub fn Summary.at(self, column: Int, row: Int) -> Hazard {
  require 0 <= column < @view.columns, 0 <= row < @view.rows
  spec spot = Spot { view: @view, column, row }
  claim is_hazard(result, @frames, spot, @band)

  proof reads_right(@records[row * @view.columns + column], @frames, spot, @band)
  @records[row * @view.columns + column].hazard(@band)
}

// Returns each pixel's highest water so far.
pub fn Summary.highest(self) -> Picture {
  claim result.columns == @view.columns and result.rows == @view.rows
  claim every row in 0..@view.rows {
    every column in 0..@view.columns {
      match @at(column, row) {
        :water(wave) => identical(result.at(column, row), Pixel.water(wave.highest.height))
        :dry => result.at(column, row) is :dry
        :uncovered => result.at(column, row) is :uncovered
      }
    }
  }

  Picture.new(@view.columns, @view.rows, parallel.map(@records, record => record.highest_pixel()))
}

// Returns each pixel's lowest water so far.
pub fn Summary.lowest(self) -> Picture {
  claim result.columns == @view.columns and result.rows == @view.rows
  claim every row in 0..@view.rows {
    every column in 0..@view.columns {
      match @at(column, row) {
        :water(wave) => identical(result.at(column, row), Pixel.water(wave.lowest.height))
        :dry => result.at(column, row) is :dry
        :uncovered => result.at(column, row) is :uncovered
      }
    }
  }

  Picture.new(@view.columns, @view.rows, parallel.map(@records, record => record.lowest_pixel()))
}
