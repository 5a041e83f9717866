import random
import wavegrids { Band, Scene, Summary, Viewport }
import ./runs { any_band, any_run, calm, expect_same, frames_of, passing_wave, summary_of }
import ./samples { any_view, coast, wide_view }

fn flooding_at_first_pixel(summary: Summary) -> Int? {
  :water(wave) = summary.at(0, 0) else panic("the pixel should be water")
  wave.flooding
}

test "two parts of a run combine into the whole, either way round" {
  frames = passing_wave()
  halves = [summary_of(wide_view, [frames[0], frames[3]]), summary_of(wide_view, frames[1..3])]
  first = each(0, 1)
  var combined = copy halves[first]
  combined.combine(halves[1 - first])
  expect_same(combined, summary_of(wide_view, frames))

  combined.combine(Summary.new(wide_view, calm))
  expect_same(combined, summary_of(wide_view, frames))
}

test "a combined summary still knows when its pixels were first dry and first wet" {
  (bare, land, water) = (Scene.new([]), coast([none, none]), coast([1.0, 1.0]))
  var summary = summary_of(wide_view, [(0, bare), (10, water)])
  summary.combine(summary_of(wide_view, [(7, land), (7, water)]))
  expect flooding_at_first_pixel(summary) is none

  summary.add(land, 6)
  expect flooding_at_first_pixel(summary) == 7
}

test "a summary of another viewport or band is refused, and neither changes" {
  var summary = summary_of(wide_view, passing_wave())
  surge = [(-1, coast([8.0, -8.0]))]

  view = each(Viewport { ..wide_view, x: 1 }, Viewport { ..wide_view, columns: 1, rows: 3 })
  moved = summary_of(view, surge)
  expect summary.combine(moved) fails :different_viewports

  band = each(Band { ..calm, high: 0.5 }, Band { ..calm, low: -0.5 })
  wider = summary_of(wide_view, surge, band)
  expect summary.combine(wider) fails :different_bands

  expect_same(summary, summary_of(wide_view, passing_wave()))
  expect_same(moved, summary_of(view, surge))
  expect_same(wider, summary_of(wide_view, surge, band))
}

test "bands that differ only in the sign of a zero are the same" {
  var summary = Summary.new(wide_view, Band { low: -0.0, high: 0.0 })
  other = summary_of(wide_view, passing_wave(), Band { low: 0.0, high: -0.0 })
  summary.combine(other)
  expect_same(summary, other)
}

test "however a run is split and combined, its summary is the same" (seed: u64) {
  var rng = random.new(seed)
  (view, band) = (any_view(edit rng), any_band(edit rng))
  frames = frames_of(any_run(edit rng))

  // A frame may go to two parts, and a part may get none.
  var parts = List.filled(1 + rng.below(4), Summary.new(view, band))
  for (time, scene) in frames {
    for _ in 0..1 + rng.below(2) { parts[rng.below(parts.size)].add(scene, time) }
  }

  while parts.size > 1 {
    other = parts.swap_remove(rng.below(parts.size))
    parts[rng.below(parts.size)].combine(other)
  }

  expect_same(parts[0], summary_of(view, frames, band))

  itself = copy parts[0]
  parts[0].combine(itself)
  expect_same(parts[0], itself)
}
