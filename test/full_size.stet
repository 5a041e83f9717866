// Times the package on scenes of a real size, and checks a sample of each picture's pixels against
// the cells that are listed for them. It checks such lists, and the pixels again, against the
// model. It times and checks gauge readings too.

import random
import wavegrids { Band, Mode, Picture, Scene, Source, Summary, Viewport }
import /tests/model { Cell, RawGrid, Sighting }
import /tests/scenes { grids_of, rough_grid }
import /tests/timing { best_time }

const calm = Band { low: -9.0, high: 9.0 }
const rounds = 5

// Five grids of 4,096 by 4,096 cells, each five times as fine as the last.
fn nested_grids(edit rng: random.Rng) -> List<RawGrid> {
  var grids = List<RawGrid>()
  for cell_size in [625, 125, 25, 5, 1] {
    grids.push(rough_grid(edit rng, -2048 * cell_size, -2048 * cell_size, cell_size, 4096))
  }

  grids
}

// An ocean with 10,000 small grids scattered over it, whose edges don't line up.
fn scattered_grids(edit rng: random.Rng) -> List<RawGrid> {
  var grids: List<RawGrid> = [rough_grid(edit rng, -16_000, -16_000, 16, 2000)]
  for _ in 0..10_000 {
    (x, y) = (rng.below(32_000) - 16_000, rng.below(32_000) - 16_000)
    grids.push(rough_grid(edit rng, x, y, 1 << rng.below(3), 60))
  }

  grids
}

fn centered(size: Int, columns: Int, rows: Int) -> Viewport {
  Viewport { x: -size / 2, y: -size / 2, width: size, height: size, columns, rows }
}

fn agrees(picture: Picture, column: Int, row: Int, sources: [Source], mode: Mode) -> Bool {
  var peak = F32.min_value(), trough = F32.max_value(), volume = 0.0, area = 0.0
  for source in sources {
    height = source.height else continue
    peak = max(peak, height)
    trough = min(trough, height)
    volume += F64(height) * source.share
    area += source.share
  }

  match picture.at(column, row) {
    :uncovered => sources.is_empty()
    :dry => not sources.is_empty() and area == 0.0
    :water(height) if mode is :peak => height == peak
    :water(height) if mode is :trough => height == trough
    :water(height) => (F64(height) - volume / area).abs() < 1e-6
  }
}

fn time_view(name: Str, scene: Scene, view: Viewport) {
  label = "  {name}, {view.columns} x {view.rows}"
  for mode in Mode.all {
    painting = best_time(_ => { _ = scene.paint(view, mode) }, rounds)
    Console.print("{label}, {mode.name}: {painting}")
  }

  // Each frame is earlier than the last, so that every covered pixel has to change.
  var summary = Summary.new(view, calm)
  adding = best_time(round => summary.add(scene, -round), rounds)
  Console.print("{label}, adding a frame: {adding}")
}

// Each mode is painted several times, since the cores can share the work differently each time.
fn check_against_sources(edit rng: random.Rng, scene: Scene, view: Viewport) {
  for mode in Mode.all {
    for _ in 0..5 {
      picture = scene.paint(view, mode)
      for _ in 0..40 {
        (column, row) = (rng.below(view.columns), rng.below(view.rows))
        if not agrees(picture, column, row, scene.sources(view, column, row), mode) {
          panic("pixel ({column}, {row}) disagrees with its sources")
        }
      }
    }
  }
}

// Checks pixels at random, and pixels ever nearer the middle, where the finest grids are.
fn check_against_model(edit rng: random.Rng, grids: [RawGrid], scene: Scene, view: Viewport) {
  var places = List<(Int, Int)>()
  for _ in 0..100 { places.push((rng.below(view.columns), rng.below(view.rows))) }
  for i in 1..12 {
    places.push((view.columns / 2 - (view.columns >> i), view.rows / 2 - (view.rows >> i)))
  }

  places.dedup()
  (peaks, averages) = (scene.paint(view, :peak), scene.paint(view, :average))
  troughs = scene.paint(view, :trough)
  var summary = Summary.new(view, calm)
  summary.add(scene, 7)

  for (column, row) in places {
    parts = model.parts_of_large(grids, view, column, row)
    sources = scene.sources(view, column, row)
    is_right = sources.size == parts.size
      and (every i, source in sources { is_same(source, parts[i]) })
      and agrees(peaks, column, row, sources, :peak)
      and agrees(troughs, column, row, sources, :trough)
      and agrees(averages, column, row, sources, :average)
      and summary.at(column, row) == model.hazard([Sighting { time: 7, parts }], calm)

    if not is_right { panic("pixel ({column}, {row}) disagrees with the model") }
  }
}

fn is_same(source: Source, expected: model.Part) -> Bool {
  Cell { grid: source.grid, row: source.row, column: source.column } == expected.cell
    and source.height == expected.height
    and source.share == expected.share
}

// Half the points are just outside a grid's corner, where neighbors can be hidden.
fn any_points(edit rng: random.Rng, grids: [RawGrid]) -> List<(Int, Int)> {
  var points = List<(Int, Int)>()
  for _ in 0..200 {
    at = grids[rng.below(grids.size)].layout
    (width, height) = (at.columns * at.cell_width, at.rows * at.cell_height)
    points.push((at.x + rng.below(width), at.y + rng.below(height)))
    points.push((at.x - 1, at.y + rng.below(8)))
  }

  points
}

// Times readings against listing the sources of one unit at the same points.
fn time_readings(scene: Scene, points: [(Int, Int)]) {
  units = points.map(((x, y)) => Viewport { x, y, width: 1, height: 1, columns: 1, rows: 1 })
  reading = best_time(_ => { _ = points.map(((x, y)) => scene.reading_at(x, y)) }, rounds)
  listing = best_time(_ => { _ = units.map(unit => scene.sources(unit, 0, 0)) }, rounds)
  Console.print("  {points.size} readings: {reading}, and their sources: {listing}")
}

fn check_readings(grids: [RawGrid], scene: Scene, points: [(Int, Int)]) {
  for (x, y) in points {
    if not model.is_mean(scene.reading_at(x, y), model.parts_at(grids, x, y)) {
      panic("the reading at ({x}, {y}) disagrees with the model")
    }
  }
}

fn try_scene(edit rng: random.Rng, name: Str, raw_grids: [RawGrid], views: [(Str, Viewport)]) {
  // The grids are moved into the scene, so that copying their cells isn't timed.
  var grids = grids_of(raw_grids), scene = Scene.new([])
  dividing = best_time(_ => { scene = Scene.new(replace(edit grids, [])) }, rounds: 1)
  Console.print("{name}: divided in {dividing}")

  for (view_name, view) in views {
    time_view(view_name, scene, view)
    check_against_sources(edit rng, scene, view)
    check_against_model(edit rng, raw_grids, scene, view)
  }

  points = any_points(edit rng, raw_grids)
  time_readings(scene, points)
  check_readings(raw_grids, scene, points)
}

fn main() {
  var rng = random.new(1)

  nested = nested_grids(edit rng)
  try_scene(edit rng, "5 nested grids, 84 million cells", nested, [
    ("whole ocean", centered(2_560_000, 640, 480)),
    ("whole ocean", centered(2_560_000, 3840, 2160)),
    ("enlarged harbor", centered(200, 3840, 2160)),
  ])

  scattered = scattered_grids(edit rng)
  try_scene(edit rng, "10,001 scattered grids, 40 million cells", scattered, [
    ("whole ocean", centered(32_000, 640, 480)),
    ("whole ocean", centered(32_000, 3840, 2160)),
  ])
}
