// Runs of frames for the tests of summaries.

import random
import wavegrids { Band, Hazard, Scene, Summary, Viewport }
import ./model { RawGrid }
import ./samples { any_cells, any_grids, coast }
import ./scenes { scene_of }

pub const calm = Band { low: -0.25, high: 0.25 }

// Most have ends that the heights of `any_run` can equal.
pub fn any_band(edit rng: random.Rng) -> Band {
  ends: [F32; 8] = [F32.min_value(), -12.0, -1.0, -0.25, 0.0, 0.25, 5.0, F32.max_value()]
  (a, b) = (ends[rng.below(ends.size)], ends[rng.below(ends.size)])
  Band { low: min(a, b), high: max(a, b) }
}

pub data RawFrame { time: Int, grids: List<RawGrid> }

// Up to six frames. Their grids may move or stay, and their times and heights often tie.
pub fn any_run(edit rng: random.Rng) -> List<RawFrame> {
  times = [Int.min_value(), -3, 0, 1, 2, Int.max_value() - 1, Int.max_value()]
  levels: [F32; 8] = [0.0, -0.0, 0.25, -0.25, 1.0, -1.0, F32.max_value(), F32.min_value()]
  level_count = rng.below(levels.size + 1)

  var frames = List<RawFrame>(), grids = any_grids(edit rng)
  for _ in 0..rng.below(7) {
    grids = if rng.below(2) == 0 {
      any_grids(edit rng)
    } else {
      var same_places = List<RawGrid>()
      for raw in grids { same_places.push(any_cells(edit rng, raw.layout)) }
      same_places
    }

    for edit raw in grids {
      for i, is_dry in raw.dry {
        if level_count > 0 and not is_dry { raw.heights[i] = levels[rng.below(level_count)] }
      }
    }

    frames.push(RawFrame { time: times[rng.below(times.size)], grids })
  }

  frames
}

pub fn frames_of(run: [RawFrame]) -> List<(Int, Scene)> {
  run.map(frame => (frame.time, scene_of(frame.grids)))
}

// The sea draws down and then rises, and the harbor has its own grid only as the wave arrives.
pub fn passing_wave() -> List<(Int, Scene)> {
  [
    (0, coast([0.0, 0.0])),
    (60, coast([-0.5, 0.25])),
    (120, coast([2.0, 0.125], [3.0, none])),
    (180, coast([2.0, -1.0])),
  ]
}

pub fn summary_of(view: Viewport, frames: [(Int, Scene)], band: Band = calm) -> Summary {
  var summary = Summary.new(view, band)
  for (time, scene) in frames { summary.add(scene, time) }
  summary
}

pub fn hazards_of(summary: Summary) -> List<Hazard> {
  columns = summary.view.columns
  List.filled_by(columns * summary.view.rows, i => summary.at(i % columns, i / columns))
}

// Compares all that two summaries say, down to the sign of a zero.
pub fn expect_same(a: Summary, b: Summary) {
  expect hazards_of(a) == hazards_of(b)
  expect a.highest().heights.map(h => h.bits()) == b.highest().heights.map(h => h.bits())
  expect a.lowest().heights.map(h => h.bits()) == b.lowest().heights.map(h => h.bits())
}
