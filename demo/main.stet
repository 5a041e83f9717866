// Paints a made-up tsunami as it nears a harbor, and sums up a moving one as hazard maps. It saves
// five pictures in the current folder.

import io
import wavegrids { Band, Grid, Hazard, Layout, Mode, Pixel, Scene, Summary, Viewport }

// Positions are in meters, with y toward the north and the harbor's mouth at the origin.
fn is_land(x: F64, y: F64) -> Bool {
  coast = 5000.0 * (y / 9000.0).sin() + 700.0 * (y / 1300.0).sin() + 40.0 * (y / 90.0).sin()
  in_basin = (x - 300.0).hypot(y) < 520.0
  on_breakwater = ((x - 300.0).hypot(y) - 540.0).abs() < 20.0 and (y.abs() > 110.0 or x > 0.0)
  on_island = (x + 21_000.0).hypot(1.6 * (y - 12_000.0)) < 4500.0
  on_breakwater or on_island or (x > coast and not in_basin)
}

// Long waves spread from an earthquake, and short ones ring the harbor.
fn wave_height(x: F64, y: F64) -> F64 {
  from_quake = (x + 45_000.0).hypot(y + 14_000.0)
  from_mouth = (x + 240.0).hypot(y)
  long_waves =
    1.7 * (from_quake / 1500.0).cos() * (-((from_quake - 36_000.0) / 16_000.0).powi(2)).exp()
  long_waves + 1.4 * (from_mouth / 28.0).cos() * (-from_mouth / 900.0).exp()
}

const run_seconds = 900
const wave_speed = 100  // In meters a second.

// A ring spreads from the earthquake with a trough ahead of its crest. It's strongest to the east.
fn moving_wave_height(x: F64, y: F64, seconds: Int) -> F64 {
  from_quake = (x + 45_000.0).hypot(y + 14_000.0)
  behind_front = (F64(wave_speed * seconds) - from_quake) / 3000.0
  eastward = (x + 45_000.0) / (from_quake + 3000.0)
  strength = (4.0 + 2.5 * eastward) / (1.0 + from_quake / 20_000.0).sqrt()
  strength * behind_front * (-behind_front.powi(2)).exp()
}

// Stands in for a simulation's output.
fn simulate_grid(
  x: Int,
  y: Int,
  cell_size: Int,
  columns: Int,
  rows: Int,
  height_at: fn(F64, F64) -> F64,
) -> Grid {
  var heights = List<F32>(), dry = List<Bool>()
  for row in 0..rows {
    for column in 0..columns {
      east = F64(x) + (F64(column) + 0.5) * F64(cell_size)
      north = F64(y) + (F64(row) + 0.5) * F64(cell_size)
      heights.push(F32(height_at(east, north)))
      dry.push(is_land(east, north))
    }
  }

  layout = Layout { x, y, cell_width: cell_size, cell_height: cell_size, columns, rows }
  Grid.new(layout, heights, dry)
}

// Returns red, green and blue. Troughs are deep blue, and crests are red.
fn color(pixel: Pixel) -> [u8; 3] {
  match pixel {
    :uncovered => [40, 40, 40]
    :dry => [134, 148, 104]
    :water(height) => {
      extreme = if height < 0.0 { [16.0, 62.0, 140.0] } else { [200.0, 44.0, 30.0] }
      tint(extreme, min(F64(height.abs()) / 2.0, 1.0))
    }
  }
}

// The wave came first where the purple is darkest, and each shade is a minute.
fn arrival_color(hazard: Hazard) -> [u8; 3] {
  match hazard {
    :uncovered => color(:uncovered)
    :dry => color(:dry)
    :water(wave) => {
      seconds = wave.arrival else return color(:water(0.0))
      tint([70.0, 10.0, 110.0], 1.0 - F64(seconds / 60 * 60) / F64(run_seconds))
    }
  }
}

// Goes from the color of calm water, at a strength of 0, to `extreme` at 1.
fn tint(extreme: [F64; 3], strength: F64) -> [u8; 3] {
  calm = [214.0, 232.0, 242.0]
  var mixed = [u8(0); 3]
  for k in 0..3 {
    mixed[k] = u8((calm[k] + (extreme[k] - calm[k]) * strength).to_int_clamped(0, 255))
  }

  mixed
}

// A BMP file starts with its bottom row, so north comes out at the top.
fn bitmap(view: Viewport, color_at: fn(Int, Int) -> [u8; 3]) -> List<u8> {
  pixel_bytes = 4 * view.columns * view.rows
  var file = copy "BM".bytes
  for field in [54 + pixel_bytes, 0, 54, 40, view.columns, view.rows] { file.put_le32(u32(field)) }

  file.put_le16(1)   // Planes.
  file.put_le16(32)  // Bits in a pixel.
  file.grow_to(54, 0)

  for row in 0..view.rows {
    for column in 0..view.columns {
      [red, green, blue] = color_at(column, row)
      file.extend([blue, green, red, 255])
    }
  }

  file
}

fn save(name: Path, view: Viewport, color_at: fn(Int, Int) -> [u8; 3]) {
  io.save(name, bitmap(view, color_at))
  Console.print("Saved {name}")
}

fn save_painting(name: Path, scene: Scene, view: Viewport, mode: Mode) {
  picture = scene.paint(view, mode)
  save(name, view, (column, row) => color(picture.at(column, row)))
}

// Each frame has a coarse grid of the whole ocean, and a finer one that follows the wave east.
// Where they disagree about the shore, a few pixels are water only before or after the wave, and
// show as calm. Leaving out the coarse grid would be worse, since any wave that passed outside the
// fine one would be lost. README.md describes both risks.
fn save_hazard_maps(view: Viewport) {
  var summary = Summary.new(view, Band { low: -0.25, high: 0.25 })
  for seconds in 0..run_seconds by 3 {
    front = -45_000 + wave_speed * seconds
    scene = Scene.new([
      simulate_grid(-64_000, -30_000, 500, 160, 120, (x, y) => moving_wave_height(x, y, seconds)),
      simulate_grid(
        front - 6000,
        -20_000,
        100,
        120,
        120,
        (x, y) => moving_wave_height(x, y, seconds),
      ),
    ])

    summary.add(scene, seconds)
  }

  highest = summary.highest()
  save("highest-water.bmp", view, (column, row) => color(highest.at(column, row)))
  save("arrival.bmp", view, (column, row) => arrival_color(summary.at(column, row)))
}

fn main() {
  scene = Scene.new([
    simulate_grid(-64_000, -30_000, 500, 160, 120, wave_height),
    simulate_grid(-9000, -9000, 50, 300, 360, wave_height),
    simulate_grid(-1000, -750, 2, 1000, 750, wave_height),
  ])

  ocean = Viewport {
    x: -64_000,
    y: -30_000,
    width: 80_000,
    height: 60_000,
    columns: 800,
    rows: 600,
  }

  harbor = Viewport { x: -1800, y: -1125, width: 3000, height: 2250, columns: 800, rows: 600 }
  save_painting("ocean-average.bmp", scene, ocean, :average)
  save_painting("ocean-peak.bmp", scene, ocean, :peak)
  save_painting("harbor.bmp", scene, harbor, :average)
  save_hazard_maps(ocean)

  Console.print("Pixel (213, 300) of harbor.bmp, on the edge of the finest grid, comes from:")
  for source in scene.sources(harbor, 213, 300) {
    height = source.height.map(meters => "{meters.to_fixed(2)} m") else "dry"
    cell = "grid {source.grid}, cell ({source.column}, {source.row})"
    Console.print("  {cell}: {height}, {(100.0 * source.share).to_fixed(1)}% of the pixel")
  }
}
