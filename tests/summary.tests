import random
import wavegrids { Band, Grid, Hazard, Layout, Pixel, Reading, Scene, Summary, Viewport, Wave }
import ./model { Sighting }
import ./runs {
  any_band, any_run, calm, expect_same, frames_of, hazards_of, passing_wave, summary_of,
}
import ./samples { any_view, close_view, coast, grid_of, pixels_of, row_of, wide_view }
import ./scenes { scene_of }

// Each pair is a height and its time.
fn wave(
  highest: (F32, Int),
  lowest: (F32, Int),
  arrival: Int? = none,
  flooding: Int? = none,
  dry_time: Int? = none,
) -> Hazard {
  :water(Wave {
    highest: Reading { height: highest.0, time: highest.1 },
    lowest: Reading { height: lowest.0, time: lowest.1 },
    arrival,
    flooding,
    dry_time,
  })
}

test "a summary has each pixel's highest and lowest water, their times, and the wave's arrival" {
  summary = summary_of(wide_view, passing_wave())
  expect summary.at(0, 0) == wave((2.0, 120), (-0.5, 60), arrival: 60)
  expect summary.at(1, 0) == wave((3.0, 120), (-1.0, 180), arrival: 120)
  expect summary.at(2, 0) == :uncovered
  expect pixels_of(summary.highest()) == [:water(2.0), :water(3.0), :uncovered]
  expect pixels_of(summary.lowest()) == [:water(-0.5), :water(-1.0), :uncovered]
}

test "frames can come out of order, and twice" {
  frames = passing_wave()
  shuffled = [3, 1, 2, 0, 3].map(i => frames[i])
  expect_same(summary_of(wide_view, shuffled), summary_of(wide_view, frames))
}

test "a coarse cell counts only in the frames where nothing finer covers it" {
  var summary = Summary.new(close_view, calm)
  summary.add(coast([0.0, 9.0], [none, none]), 0)
  summary.add(coast([0.0, 9.0], [0.125, none]), 10)
  expect hazards_of(summary) == [wave((0.125, 10), (0.125, 10), flooding: 10, dry_time: 0), :dry]

  summary.add(coast([0.0, 1.0]), 20)
  expect summary.at(0, 0) == wave((1.0, 20), (0.125, 10), arrival: 20, flooding: 10, dry_time: 0)
  expect summary.at(0, 1) == wave((1.0, 20), (1.0, 20), arrival: 20, flooding: 20, dry_time: 0)
}

test "water that draws back and returns isn't a flood" {
  frames = [(-20, coast([0.0, none])), (-10, coast([none, none])), (5, coast([1.0, none]))]
  summary = summary_of(wide_view, frames)
  expect summary.at(0, 0) == wave((1.0, 5), (0.0, -20), arrival: 5, dry_time: -10)
  expect summary.at(1, 0) == :dry
}

// One pixel, which is all of the quay and a quarter of the sea.
const quay_view = Viewport { x: 0, y: 0, width: 2, height: 2, columns: 1, rows: 1 }

fn sea(height: F32?) -> Grid { row_of(0, 4, [height]) }

fn quay(height: F32?) -> Grid { row_of(0, 2, [height]) }

fn at_quay(frames: [(Int, List<Grid>)]) -> Hazard {
  summary_of(quay_view, frames.map(((time, grids)) => (time, Scene.new(grids)))).at(0, 0)
}

test "water that ran dry has a dry time, which can be any 64-bit number" {
  time = each(60, Int.max_value())
  expect at_quay([(0, [quay(0.0)]), (time, [quay(none)])])
    == wave((0.0, 0), (0.0, 0), dry_time: time)
}

test "a quay whose grid came late has a dry time, but no flooding" {
  frames: List<(Int, List<Grid>)> = [
    (0, [sea(0.0)]),
    (60, [sea(0.0), quay(none)]),
    (120, [sea(3.0), quay(3.0)]),
  ]

  expected = wave((3.0, 120), (0.0, 0), arrival: 120, dry_time: 60)
  expect at_quay(frames) == expected

  var combined = Summary.new(quay_view, calm)
  for (time, grids) in frames.reversed() {
    combined.combine(summary_of(quay_view, [(time, Scene.new(grids))]))
  }

  expect combined.at(0, 0) == expected
  expect at_quay(frames[1..])
    == wave((3.0, 120), (3.0, 120), arrival: 120, flooding: 120, dry_time: 60)
}

test "leaving out the coarse grid hides a wave that passes while the fine one is missing" {
  expect at_quay([(0, [sea(0.0), quay(0.0)]), (60, [sea(3.0)]), (120, [sea(0.125), quay(0.125)])])
    == wave((3.0, 60), (0.0, 0), arrival: 60)
  expect at_quay([(0, [quay(0.0)]), (60, []), (120, [quay(0.125)])]) == wave((0.125, 120), (0.0, 0))
}

test "land floods only in a pixel that has no sea" {
  frames = [
    (0, Scene.new([row_of(0, 1, [0.0, none, none])])),
    (60, Scene.new([row_of(0, 1, [3.0, 3.0, 3.0])])),
  ]

  shore = Viewport { x: 0, y: 0, width: 3, height: 1, columns: 1, rows: 1 }
  risen = wave((3.0, 60), (0.0, 0), arrival: 60)
  flooded = wave((3.0, 60), (3.0, 60), arrival: 60, flooding: 60, dry_time: 0)
  expect hazards_of(summary_of(shore, frames)) == [risen]
  expect hazards_of(summary_of(Viewport { ..shore, columns: 3 }, frames))
    == [risen, flooded, flooded]
}

test "the dry time is the earliest one, and only water has it" {
  expect at_quay([(-30, [quay(none)]), (60, [quay(1.0)]), (120, [quay(none)])])
    == wave((1.0, 60), (1.0, 60), arrival: 60, flooding: 60, dry_time: -30)
  expect at_quay([(5, [quay(none)]), (5, [quay(1.0)])])
    == wave((1.0, 5), (1.0, 5), arrival: 5, dry_time: 5)
  expect at_quay([(-30, [quay(none)]), (120, [quay(none)])]) == :dry
}

test "a pixel has no dry time for being uncovered, partly wet, or over a hidden dry cell" {
  halves = Layout { x: 0, y: 0, cell_width: 1, cell_height: 2, columns: 2, rows: 1 }
  always_calm = wave((0.0, 0), (0.0, 0))
  expect at_quay([(0, [quay(0.0)]), (60, [])]) == always_calm
  expect at_quay([(0, [grid_of(halves, [0.0, none])])]) == always_calm
  expect at_quay([(0, [sea(none), quay(0.0)])]) == always_calm
}

test "ground that was uncovered, or dry only at the same time, hasn't flooded" {
  (bare, land, water) = (Scene.new([]), coast([none, none]), coast([1.0, 1.0]))
  after_bare = summary_of(wide_view, [(0, bare), (10, water)])
  expect after_bare.at(0, 0) == wave((1.0, 10), (1.0, 10), arrival: 10)
  at_once = summary_of(wide_view, [(7, land), (7, water)])
  expect at_once.at(0, 0) == wave((1.0, 7), (1.0, 7), arrival: 7, dry_time: 7)
}

test "one low cell is an arrival, even if the pixel's peak and average are calm" {
  view = Viewport { ..wide_view, width: 8, columns: 1 }
  summary = summary_of(view, [(1, coast([0.25, -0.25])), (2, coast([0.25, -0.5]))])
  expect summary.at(0, 0) == wave((0.25, 1), (-0.5, 2), arrival: 2)
}

test "any 64-bit number is a time, and minus zero ties with zero" {
  (first, last) = (Int.min_value(), Int.max_value())
  summary = summary_of(wide_view, [(last, coast([0.0, 1.0])), (first, coast([-0.0, none]))])
  expect summary.at(0, 0) == wave((0.0, first), (0.0, first))
  expect summary.at(1, 0)
    == wave((1.0, last), (1.0, last), arrival: last, flooding: last, dry_time: first)
  expect summary.highest().heights[0].bits() == 0 and summary.lowest().heights[0].bits() == 0
}

test "a summary with no frames is uncovered everywhere" {
  summary = Summary.new(wide_view, calm)
  expect hazards_of(summary) == [:uncovered, :uncovered, :uncovered]
  expect pixels_of(summary.highest()) == [:uncovered, :uncovered, :uncovered]
  expect pixels_of(summary.lowest()) == [:uncovered, :uncovered, :uncovered]
}

test "a bad viewport is refused as painting refuses it" {
  expect Summary.new(Viewport { ..wide_view, columns: 0 }, calm) fails :not_positive
  expect Summary.new(Viewport { ..wide_view, x: Int.max_value() }, calm) fails :too_large
}

test "a band's ends have to be finite and in order" {
  expect Summary.new(wide_view, Band { low: 1.0, high: 0.0 }) fails :low_above_high
  bad = each(F32.nan(), F32.infinity(), -F32.infinity())
  expect Summary.new(wide_view, Band { low: bad, high: 1.0 }) fails :not_finite
  expect Summary.new(wide_view, Band { low: 0.0, high: bad }) fails :not_finite
  expect Summary.new(wide_view, Band { low: 0.0, high: 0.0 }).at(0, 0) == :uncovered
}

fn pixel_of(hazard: Hazard, pick: fn(Wave) -> Reading) -> Pixel {
  match hazard {
    :water(water) => :water(pick(water).height)
    :dry => :dry
    :uncovered => :uncovered
  }
}

test "after every frame, each pixel is what the cells under it say" (seed: u64) {
  var rng = random.new(seed)
  view = any_view(edit rng)
  band = any_band(edit rng)
  var summary = Summary.new(view, band)
  var seen = List.filled(view.columns * view.rows, List<Sighting>())

  for frame in any_run(edit rng) {
    summary.add(scene_of(frame.grids), frame.time)
    for i in 0..seen.size {
      parts = model.parts_of(frame.grids, view, i % view.columns, i / view.columns)
      seen[i].push(Sighting { time: frame.time, parts })
    }

    expected = seen.map(sightings => model.hazard(sightings, band))
    expect hazards_of(summary) == expected
    expect pixels_of(summary.highest()) == expected.map(each => pixel_of(each, w => w.highest))
    expect pixels_of(summary.lowest()) == expected.map(each => pixel_of(each, w => w.lowest))
  }
}

test "shuffling and repeating frames changes nothing" (seed: u64) {
  var rng = random.new(seed)
  view = any_view(edit rng)
  frames = frames_of(any_run(edit rng))
  var mixed = frames + frames[..rng.below(frames.size + 1)]
  rng.shuffle(edit mixed)
  band = any_band(edit rng)
  expect_same(summary_of(view, mixed, band), summary_of(view, frames, band))
}
