// Compares the package's answers with the model's.

import wavegrids { Mode, Pixel, Source, Viewport }
import ./model { Cell, Part, RawGrid }
import ./scenes { scene_of }

pub fn expect_mean(pixel: Pixel, parts: [Part]) {
  mean = model.mean(parts) else {
    expect pixel == if parts.is_empty() { Pixel.uncovered } else { Pixel.dry }
    return
  }

  :water(height) = pixel else panic("the pixel should be water")
  wet = parts.filter_map(each => each.height)
  expect wet.any(low => low <= height) and wet.any(high => height <= high)

  // That's one rounding to 32 bits, even among the tiniest F32s, and the error of 64-bit sums.
  rounding = max(mean.abs() * 6e-8, 7.1e-46)
  expect wet.any(large => (F64(height) - mean).abs() <= rounding + F64(large.abs()) * 5e-14)
}

pub fn expect_sources(sources: [Source], parts: [Part]) {
  expect sources.size == parts.size
  for i, source in sources {
    expect Cell { grid: source.grid, row: source.row, column: source.column } == parts[i].cell
    expect source.height == parts[i].height
    expect source.share == parts[i].share
    expect 0.0 < source.share <= 1.0
  }
}

// Checks each pixel's peak, trough, average and sources. `parts_of` takes a column and a row.
pub fn expect_pictures(grids: [RawGrid], view: Viewport, parts_of: fn(Int, Int) -> List<Part>) {
  scene = scene_of(grids)
  (peaks, averages) = (scene.paint(view, :peak), scene.paint(view, :average))
  troughs = scene.paint(view, :trough)

  for row in 0..view.rows {
    for column in 0..view.columns {
      parts = parts_of(column, row)
      expect peaks.at(column, row) == model.peak(parts)
      expect troughs.at(column, row) == model.trough(parts)
      expect_mean(averages.at(column, row), parts)
      expect_sources(scene.sources(view, column, row), parts)
    }
  }
}

// Checks the reading at each corner of a viewport's pixels.
pub fn expect_readings(grids: [RawGrid], view: Viewport) {
  scene = scene_of(grids)
  for row in 0..=view.rows {
    for column in 0..=view.columns {
      x = view.x + column * view.width / view.columns
      y = view.y + row * view.height / view.rows
      reading = scene.reading_at(x, y)
      expect_mean(reading, model.parts_at(grids, x, y))

      unit = Viewport { x, y, width: 1, height: 1, columns: 1, rows: 1 }
      for mode in Mode.all {
        pixel = scene.paint(unit, mode).at(0, 0)
        expect pixel == reading or (pixel is :water(_) and reading is :water(_))
      }
    }
  }
}
