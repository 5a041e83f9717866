// Viewports and a stopwatch, for the scripts that time a call.

import wavegrids { Band, Mode, Scene, Summary, Viewport }

pub const calm = Band { low: -0.25, high: 0.25 }

pub const whole_ocean = Viewport {
  x: 0,
  y: 0,
  width: 1_280_000,
  height: 960_000,
  columns: 640,
  rows: 480,
}

pub const large_map = Viewport {
  x: 0,
  y: 0,
  width: 160_000,
  height: 90_000,
  columns: 3840,
  rows: 2160,
}

pub fn time_to_paint(scene: Scene, view: Viewport, mode: Mode) -> Duration {
  best_time(_ => { _ = scene.paint(view, mode) })
}

pub fn time_to_add(scene: Scene, view: Viewport) -> Duration {
  var summary = Summary.new(view, calm)
  best_time(round => summary.add(scene, round))
}

// Prints and returns whether adding a frame to the large map takes at most four times as long as
// painting its peaks.
pub fn adds_quickly(name: Str, scene: Scene) -> Bool {
  (adding, painting) = (time_to_add(scene, large_map), time_to_paint(scene, large_map, :peak))
  is_quick = adding <= painting * 4
  verdict = if is_quick { "ok" } else { "TOO SLOW" }
  Console.print("{verdict}: {name}: {adding} to add, and {painting} to paint")
  is_quick
}

// Returns the shortest of several rounds, since other work on the machine can only make one slower.
// `work` gets the round's number.
pub fn best_time<E>(work: fn(Int) fails E, rounds: Int = 20) -> Duration fails E {
  var best = 1h
  for round in 0..rounds {
    start = Clock.monotonic()
    work(round)
    best = min(best, Clock.monotonic() - start)
  }

  best
}
