// Paints a made-up tsunami as it nears a harbor, and saves three pictures in the current folder.

import io
import wavegrids { Grid, Layout, Mode, Picture, Pixel, Scene, Viewport }

// Positions are in meters, with y toward the north and the harbor's mouth at the origin.
fn is_land(x: F64, y: F64) -> Bool {
  coast = 5000.0 * (y / 9000.0).sin() + 700.0 * (y / 1300.0).sin() + 40.0 * (y / 90.0).sin()
  in_basin = (x - 300.0).hypot(y) < 520.0
  on_breakwater = ((x - 300.0).hypot(y) - 540.0).abs() < 20.0 and (y.abs() > 110.0 or x > 0.0)
  on_island = (x + 21_000.0).hypot(1.6 * (y - 12_000.0)) < 4500.0
  on_breakwater or on_island or (x > coast and not in_basin)
}

// Long waves spread from an earthquake, and short ones ring the harbor.
fn wave_height(x: F64, y: F64) -> F64 {
  from_quake = (x + 45_000.0).hypot(y + 14_000.0)
  from_mouth = (x + 240.0).hypot(y)
  long_waves =
    1.7 * (from_quake / 1500.0).cos() * (-((from_quake - 36_000.0) / 16_000.0).powi(2)).exp()
  long_waves + 1.4 * (from_mouth / 28.0).cos() * (-from_mouth / 900.0).exp()
}

// Stands in for a simulation's output.
fn simulate_grid(x: Int, y: Int, cell_size: Int, columns: Int, rows: Int) -> Grid {
  var heights = List<F32>(), dry = List<Bool>()
  for row in 0..rows {
    for column in 0..columns {
      east = F64(x) + (F64(column) + 0.5) * F64(cell_size)
      north = F64(y) + (F64(row) + 0.5) * F64(cell_size)
      heights.push(F32(wave_height(east, north)))
      dry.push(is_land(east, north))
    }
  }

  layout = Layout { x, y, cell_width: cell_size, cell_height: cell_size, columns, rows }
  Grid.new(layout, heights, dry)
}

// Returns red, green and blue. Troughs are deep blue, and crests are red.
fn color(pixel: Pixel) -> [u8; 3] {
  match pixel {
    :uncovered => [40, 40, 40]
    :dry => [134, 148, 104]
    :water(height) => {
      calm = [214.0, 232.0, 242.0]
      extreme = if height < 0.0 { [16.0, 62.0, 140.0] } else { [200.0, 44.0, 30.0] }
      strength = min(F64(height.abs()) / 2.0, 1.0)
      var mixed = [u8(0); 3]
      for k in 0..3 {
        mixed[k] = u8((calm[k] + (extreme[k] - calm[k]) * strength).to_int_clamped(0, 255))
      }

      mixed
    }
  }
}

// A BMP file starts with its bottom row, so north comes out at the top.
fn bitmap(picture: Picture) -> List<u8> {
  pixel_bytes = 4 * picture.columns * picture.rows
  var file = copy "BM".bytes
  for field in [54 + pixel_bytes, 0, 54, 40, picture.columns, picture.rows] {
    file.put_le32(u32(field))
  }

  file.put_le16(1)   // Planes.
  file.put_le16(32)  // Bits in a pixel.
  file.grow_to(54, 0)

  for row in 0..picture.rows {
    for column in 0..picture.columns {
      [red, green, blue] = color(picture.at(column, row))
      file.extend([blue, green, red, 255])
    }
  }

  file
}

fn save(name: Path, scene: Scene, view: Viewport, mode: Mode) {
  io.save(name, bitmap(scene.paint(view, mode)))
  Console.print("Saved {name}")
}

fn main() {
  scene = Scene.new([
    simulate_grid(-64_000, -30_000, 500, 160, 120),
    simulate_grid(-9000, -9000, 50, 300, 360),
    simulate_grid(-1000, -750, 2, 1000, 750),
  ])

  ocean = Viewport {
    x: -64_000,
    y: -30_000,
    width: 80_000,
    height: 60_000,
    columns: 800,
    rows: 600,
  }

  harbor = Viewport { x: -1800, y: -1125, width: 3000, height: 2250, columns: 800, rows: 600 }
  save("ocean-average.bmp", scene, ocean, :average)
  save("ocean-peak.bmp", scene, ocean, :peak)
  save("harbor.bmp", scene, harbor, :average)

  Console.print("Pixel (213, 300) of harbor.bmp, on the edge of the finest grid, comes from:")
  for source in scene.sources(harbor, 213, 300) {
    height = source.height.map(meters => "{meters.to_fixed(2)} m") else "dry"
    cell = "grid {source.grid}, cell ({source.column}, {source.row})"
    Console.print("  {cell}: {height}, {(100.0 * source.share).to_fixed(1)}% of the pixel")
  }
}
