// Checks that a summary of 1,000 frames needs about the memory of one of 10 frames.

import unix { Process }
import wavegrids { Band, Grid, Hazard, Layout, Reading, Scene, Summary, Viewport, Wave }

const side = 500

// Dry land at time 0, and after that level water whose height is the time.
fn scene_at(time: Int) -> Scene {
  layout = Layout { x: 0, y: 0, cell_width: 1, cell_height: 1, columns: side, rows: side }
  cells = side * side
  Scene.new([Grid.new(layout, List.filled(cells, F32(time)), List.filled(cells, time == 0))])
}

fn peak_kilobytes() -> Int {
  :ok(_, _, bytes) = Process.resource_usage() else panic("can't read the peak memory")
  bytes / 1000
}

fn main() {
  view = Viewport { x: 0, y: 0, width: side, height: side, columns: 640, rows: 480 }
  var summary = Summary.new(view, Band { low: 0.0, high: 500.0 })

  for time in 0..10 { summary.add(scene_at(time), time) }
  early = peak_kilobytes()
  for time in 10..1000 { summary.add(scene_at(time), time) }
  late = peak_kilobytes()

  // One frame's cells take 1,000 KB, so keeping them would add nearly a million.
  Console.print("Peak memory: {early} KB after 10 frames, and {late} KB after 1,000")
  if late > early + early / 4 { panic("the summary's memory grew with its frames") }

  expected = Hazard.water(Wave {
    highest: Reading { height: 999.0, time: 999 },
    lowest: Reading { height: 1.0, time: 1 },
    arrival: 501,
    flooding: 1,
    dry_time: 0,
  })

  for row in 0..view.rows {
    for column in 0..view.columns {
      if summary.at(column, row) != expected { panic("pixel ({column}, {row}) is wrong") }
    }
  }
}
