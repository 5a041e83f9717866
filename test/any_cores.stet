// Checks scenes whose fine harbors are shared out row by row. Their pixels have to match the model,
// and be the same on one core as on all of them. A Stet test only ever gets one.

import cores
import random
import wavegrids { Band, Hazard, Mode, Picture, Scene, Summary, Viewport }
import /tests/model { RawGrid, Sighting }
import /tests/scenes { level_grid, rough_grid, scene_of }
import /tests/timing { whole_ocean }

const calm = Band { low: -9.9, high: 9.9 }

data Answers { pictures: List<Picture>, hazards: List<Hazard> }

fn answers_for(grids: [RawGrid], view: Viewport) -> Answers {
  scene = scene_of(grids)
  var summary = Summary.new(view, calm)
  summary.add(scene, 7)
  Answers {
    pictures: Mode.all.map(mode => scene.paint(view, mode)),
    hazards: List.filled_by(
      view.columns * view.rows,
      at => summary.at(at % view.columns, at / view.columns),
    ),
  }
}

fn check(answers: Answers, grids: [RawGrid], view: Viewport) {
  for at, hazard in answers.hazards {
    (column, row) = (at % view.columns, at / view.columns)
    parts = model.parts_of_large(grids, view, column, row)
    [average, peak, trough] =
      answers.pictures.map(picture => picture.at(column, row)) else panic("there are three modes")
    is_right = model.is_mean(average, parts)
      and peak == model.peak(parts)
      and trough == model.trough(parts)
      and hazard == model.hazard([Sighting { time: 7, parts }], calm)

    if not is_right { panic("pixel ({column}, {row}) disagrees with the model") }
  }
}

// 16 million of the harbor's cells are under 25 of the ocean's pixels.
fn check_level_ocean() {
  scene = Scene.new([level_grid(0, 0, 4000, 320, 240), level_grid(600_000, 480_000, 2, 4096, 4096)])
  var summary = Summary.new(whole_ocean, calm)
  summary.add(scene, 0)
  for picture in Mode.all.map(mode => scene.paint(whole_ocean, mode))
      + [summary.highest(), summary.lowest()] {
    if picture.heights.any(height => height != 1.0) { panic("level water isn't level") }
  }
}

fn main() {
  check_level_ocean()

  var rng = random.new(1), trials = List<(List<RawGrid>, Viewport, Answers)>()
  for _ in 0..16 {
    rows = 1 + rng.below(50)
    view = Viewport {
      x: 0,
      y: 0,
      width: 3000,
      height: rows * 100 + rng.below(100),
      columns: 1 + rng.below(9),
      rows,
    }

    var dry_quarters = rng.below(5)
    var grids: List<RawGrid> = [rough_grid(edit rng, -50, -50, 70, 40, dry_quarters)]
    for _ in 0..1 + rng.below(2) {
      (x, y) = (rng.below(2500), rng.below(view.height) - 200)
      dry_quarters = rng.below(5)
      grids.push(rough_grid(edit rng, x, y, 1, 800, dry_quarters))
    }

    answers = answers_for(grids, view)
    check(answers, grids, view)
    trials.push((grids, view, answers))
  }

  cores.at_most(1)
  for (grids, view, answers) in trials {
    if answers_for(grids, view) != answers { panic("one core gave other answers") }
  }
}
