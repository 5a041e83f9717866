// Checks that a fine harbor in an ocean takes at most half as long on four cores as on one. It
// needs four idle cores, so it can't be in test/, whose scripts run side by side.

import cores
import wavegrids { Scene, Viewport }
import /tests/timing { level_grid, time_to_add, time_to_paint }

const whole_ocean = Viewport {
  x: 0,
  y: 0,
  width: 1_280_000,
  height: 960_000,
  columns: 640,
  rows: 480,
}

data Trial { name: Text, scene: Scene, view: Viewport }

fn times_of(trials: [Trial]) -> List<(Text, Duration)> {
  trials.flat_map(trial => [
    ("{trial.name}, average", time_to_paint(trial.scene, trial.view, :average)),
    ("{trial.name}, adding", time_to_add(trial.scene, trial.view)),
  ])
}

fn main() -> u8 {
  if cores.count() < 4 { panic("this needs four cores") }

  ocean = level_grid(0, 0, 4000, 320, 240)
  harbor = level_grid(600_000, 480_000, 2, 4096, 4096)
  trials = [
    Trial { name: "a harbor in mid-ocean", scene: Scene.new([ocean, harbor]), view: whole_ocean },
  ]

  cores.at_most(4)
  on_four = times_of(trials)
  cores.at_most(1)
  on_one = times_of(trials)

  var status: u8 = 0
  for i, (name, time) in on_four {
    Console.print("{name}: {time} on four cores, and {on_one[i].1} on one")
    if time * 2 > on_one[i].1 {
      Log.line("{name} leaves cores idle")
      status = 1
    }
  }

  status
}
