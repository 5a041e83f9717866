// Sums up the frames of a run, pixel by pixel. A frame here is a scene and a time.

import parallel
import ./band { Band, BandError }
import ./peak { Direction }
import ./picture { Picture, uncovered_mark }
import ./record { Hazard, Record }
import ./scene { Scene }
import ./strips { Strip, rows_per_strip }
import ./viewport { Frame, Viewport, ViewportError }

// It has one record for each pixel, row by row, and keeps nothing else of a frame.
pub type Summary {
  pub readonly view: Viewport,
  pub readonly band: Band,
  axes: Frame,
  records: List<Record>,
}

// Starts a summary with no frames.
pub fn Summary.new(view: Viewport, band: Band) -> Summary fails ViewportError | BandError {
  axes = Frame.new(view)
  band.check()
  Summary { view, band, axes, records: List.filled(view.columns * view.rows, Record.new()) }
}

// Adds a frame, on all cores. Frames can come in any order, share a time and have any grids.
pub fn Summary.add(edit self, scene: Scene, time: Int) {
  all_strips = strips.cut(@axes, scene.tiles)
  strip_size = min(rows_per_strip, @view.rows) * @view.columns

  // Each strip is merged while its pixels are still in the cache, and no whole picture is made.
  @records.parallel_chunks(strip_size, (start, edit records) => {
    strip = all_strips[start / strip_size]
    peaks = paint_strip(strip, scene, :up, records.size)
    troughs = paint_strip(strip, scene, :down, records.size)
    for at in 0..records.size {
      records[at].merge(Record.of(peaks[at], troughs[at], time, @band))
    }
  })
}

fn paint_strip(strip: Strip, scene: Scene, direction: Direction, size: Size) -> List<F32> {
  var pixels = List.filled(size, uncovered_mark)
  peak.paint(strip, scene.grids, direction, edit pixels)
  pixels
}

pub type CombineError = different_viewports | different_bands

CombineError is Shown {
  fn text(self) -> Text {
    match self {
      :different_viewports => "summaries with different viewports can't be combined"
      :different_bands => "summaries with different calm bands can't be combined"
    }
  }
}

// Adds all of the other summary's frames to this one. A refusal changes nothing.
pub fn Summary.combine(edit self, other: Summary) fails CombineError {
  if other.view != @view { fail :different_viewports }
  if other.band != @band { fail :different_bands }

  @records.parallel_each((at, edit record) => record.merge(other.records[at]))
}

pub fn Summary.at(self, column: Int, row: Int) -> Hazard {
  require 0 <= column < @view.columns, 0 <= row < @view.rows

  @records[row * @view.columns + column].hazard(@band)
}

// Returns each pixel's highest water so far.
pub fn Summary.highest(self) -> Picture {
  Picture.new(@view.columns, @view.rows, parallel.map(@records, record => record.highest_pixel()))
}

// Returns each pixel's lowest water so far.
pub fn Summary.lowest(self) -> Picture {
  Picture.new(@view.columns, @view.rows, parallel.map(@records, record => record.lowest_pixel()))
}
