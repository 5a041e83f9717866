// Checks that fine cells under several rows of pixels take at most half as long on four cores as on
// one. It needs four idle cores, so it can't be in test/, whose scripts run side by side.

import cores
import random
import wavegrids { Grid, Scene, Viewport }
import /tests/scenes { level_grid }
import /tests/timing { time_to_add, time_to_paint, whole_ocean }

data Trial { name: Text, scene: Scene, view: Viewport }

// A harbor of 4,096 by 4,096 cells, in one grid or many, anywhere under 4 to 66 rows of pixels.
fn any_harbor(edit rng: random.Rng, ocean: Grid) -> Trial {
  (cell_size, side) = (2 << rng.below(5), 1 << (2 * rng.below(4)))
  (x, y) = (rng.below(1_100_000), rng.below(800_000))
  cells = 4096 / side
  size = cells * cell_size
  grids = List.filled_by(side * side, i => {
    level_grid(x + i % side * size, y + i / side * size, cell_size, cells, cells)
  })

  name = "{grids.size} grids of cell size {cell_size} at ({x}, {y})"
  Trial { name, scene: Scene.new(grids + [ocean]), view: whole_ocean }
}

// Each trial is timed in three sweeps, so that a busy moment on the machine can't spoil all of
// them.
fn times_of(trials: [Trial]) -> List<(Text, Duration)> {
  var times =
    trials.flat_map(trial => [("{trial.name}, average", 1h), ("{trial.name}, adding", 1h)])
  for _ in 0..3 {
    for i, trial in trials {
      times[2 * i].1 = min(times[2 * i].1, time_to_paint(trial.scene, trial.view, :average))
      times[2 * i + 1].1 = min(times[2 * i + 1].1, time_to_add(trial.scene, trial.view))
    }
  }

  times
}

fn main() -> u8 {
  if cores.count() < 4 { panic("this needs four cores") }

  ocean = level_grid(0, 0, 4000, 320, 240)
  harbor = level_grid(600_000, 480_000, 2, 4096, 4096)
  scene = Scene.new([ocean, harbor])
  var rng = random.new(1)
  var trials: List<Trial> = [Trial { name: "a harbor in mid-ocean", scene, view: whole_ocean }]
  for _ in 0..12 { trials.push(any_harbor(edit rng, ocean)) }
  for rows in [4, 7, 16, 17] {
    view = Viewport { x: 600_000, y: 480_000, width: 8192, height: 8192, columns: 640, rows }
    trials.push(Trial { name: "just the harbor, in {rows} rows", scene, view })
  }

  cores.at_most(4)
  on_four = times_of(trials)
  cores.at_most(1)
  on_one = times_of(trials)

  var status: u8 = 0
  for i, (name, time) in on_four {
    is_slow = time * 2 > on_one[i].1
    verdict = if is_slow { "TOO SLOW" } else { "ok" }
    Console.print("{verdict}: {name}: {time} on four cores, and {on_one[i].1} on one")
    if is_slow { status = 1 }
  }

  status
}
