// Checks that adding a small frame to a large map takes at most four times as long as painting its
// peaks.

import wavegrids { Hazard, Reading, Scene, Summary, Wave }
import /tests/scenes { level_grid }
import /tests/timing { adds_quickly, calm, large_map }

fn check_harbor(scene: Scene) {
  var summary = Summary.new(large_map, calm)
  for time in 0..3 { summary.add(scene, time) }

  level = Reading { height: 1.0, time: 0 }
  water =
    Hazard.water(Wave { highest: level, lowest: level, arrival: 0, flooding: none, dry_time: none })
  for row in 0..large_map.rows {
    for column in 0..large_map.columns {
      expected = if 1920 <= column < 2040 and 960 <= row < 1080 { water } else { Hazard.uncovered }
      if summary.at(column, row) != expected { panic("pixel ({column}, {row}) is wrong") }
    }
  }
}

fn main() -> u8 {
  harbor = Scene.new([level_grid(80_000, 40_000, 10, 500, 500)])
  check_harbor(harbor)
  if adds_quickly("a harbor in the middle", harbor) { 0 } else { 1 }
}
