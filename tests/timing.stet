// Scenes and a stopwatch, for the scripts that limit how long a call takes.

import wavegrids { Band, Grid, Layout, Mode, Scene, Summary, Viewport }

pub const calm = Band { low: -0.25, high: 0.25 }

// Square cells, which are all water of height 1.
pub fn level_grid(x: Int, y: Int, cell_size: Int, columns: Int, rows: Int) -> Grid {
  layout = Layout { x, y, cell_width: cell_size, cell_height: cell_size, columns, rows }
  Grid.new(layout, List.filled(columns * rows, F32(1.0)), List.filled(columns * rows, false))
}

pub fn time_to_paint(scene: Scene, view: Viewport, mode: Mode) -> Duration {
  best_time(_ => { _ = scene.paint(view, mode) })
}

pub fn time_to_add(scene: Scene, view: Viewport) -> Duration {
  var summary = Summary.new(view, calm)
  best_time(round => summary.add(scene, round))
}

// Other work on the machine can only make a round slower.
fn best_time<E>(work: fn(Int) fails E) -> Duration fails E {
  var best = 1h
  for round in 0..20 {
    start = Clock.monotonic()
    work(round)
    best = min(best, Clock.monotonic() - start)
  }

  best
}
