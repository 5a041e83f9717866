// The spec, written slowly and plainly. It looks at one point of ground at a time, and calls none
// of the package's code. It isn't a .tests file, since the scripts in test/ use it too.

import wavegrids { Band, Hazard, Layout, Pixel, Reading, Viewport, Wave }

// What a caller knows of a grid.
pub data RawGrid { layout: Layout, heights: List<F32>, dry: List<Bool> }

pub data Cell { grid: Int, row: Int, column: Int }

// Returns the finest cell over the unit square whose corner is at (x, y).
pub fn cell_at(grids: [RawGrid], x: Int, y: Int) -> Cell? {
  cell_among(grids, List.filled_by(grids.size, grid => grid), x, y)
}

fn cell_among(grids: [RawGrid], positions: [Int], x: Int, y: Int) -> Cell? {
  var finest: Cell? = none, finest_area = i128.max_value()
  for grid in positions {
    layout = grids[grid].layout
    column = (x - layout.x).floor_div(layout.cell_width)
    row = (y - layout.y).floor_div(layout.cell_height)
    area = i128(layout.cell_width) * layout.cell_height
    if 0 <= column < layout.columns and 0 <= row < layout.rows and area <= finest_area {
      finest = Cell { grid, row, column }
      finest_area = area
    }
  }

  finest
}

pub data Part { cell: Cell, height: F32?, share: F64 }

// Returns the cells under a pixel, from the giant fine grid that the package never builds.
pub fn parts_of(grids: [RawGrid], view: Viewport, column: Int, row: Int) -> List<Part> {
  across = units_under(view.width, view.columns, column)
  down = units_under(view.height, view.rows, row)
  parts_in(grids, List.filled_by(grids.size, grid => grid), view, across, down)
}

// The same, for a pixel with too many units to visit. It cuts the pixel along the edges of all the
// cells under it, and looks at one unit of each piece.
pub fn parts_of_large(grids: [RawGrid], view: Viewport, column: Int, row: Int) -> List<Part> {
  var near = List<Int>(), x_edges = List<Int>(), y_edges = List<Int>()
  for grid, raw in grids {
    at = raw.layout
    xs = edges_under(view.width, view.columns, column, at.x - view.x, at.cell_width, at.columns)
    ys = edges_under(view.height, view.rows, row, at.y - view.y, at.cell_height, at.rows)
    if xs.is_empty() or ys.is_empty() { continue }
    near.push(grid)
    x_edges.extend(xs)
    y_edges.extend(ys)
  }

  across = pieces_under(view.width, view.columns, column, x_edges)
  down = pieces_under(view.height, view.rows, row, y_edges)
  parts_in(grids, near, view, across, down)
}

fn parts_in(
  grids: [RawGrid],
  positions: [Int],
  view: Viewport,
  across: [(Int, Int)],
  down: [(Int, Int)],
) -> List<Part> {
  var areas = Map<Cell, i128>()
  for (y, tall) in down {
    for (x, wide) in across {
      cell = cell_among(grids, positions, view.x + x, view.y + y) else continue
      areas.get_or_insert(cell, 0) += i128(wide) * tall
    }
  }

  parts = areas.map((cell, area) => {
    share = F64(area) / F64(i128(view.width) * view.height)
    Part { cell, height: height_of(grids, cell), share }
  })

  parts.sorted_by(each => (each.cell.grid, each.cell.row, each.cell.column))
}

fn height_of(grids: [RawGrid], cell: Cell) -> F32? {
  raw = grids[cell.grid]
  i = cell.row * raw.layout.columns + cell.column
  if raw.dry[i] { none } else { raw.heights[i] }
}

// Returns each unit that a pixel overlaps, and by how much, in units of 1 / pixels.
fn units_under(size: Int, pixels: Int, pixel: Int) -> List<(Int, Int)> {
  var units = List<(Int, Int)>()
  for unit in 0..size {
    overlap = overlap_of(size, pixels, pixel, unit, unit + 1)
    if overlap > 0 { units.push((unit, overlap)) }
  }

  units
}

// Returns both edges of each of a line of cells that a pixel overlaps.
fn edges_under(
  size: Int,
  pixels: Int,
  pixel: Int,
  start: Int,
  cell_size: Int,
  cells: Int,
) -> List<Int> {
  var edges = List<Int>()
  for cell in 0..cells {
    (from, to) = (start + cell * cell_size, start + (cell + 1) * cell_size)
    if overlap_of(size, pixels, pixel, from, to) > 0 { edges.extend([from, to]) }
  }

  edges
}

// Returns where each piece between two edges starts, and how much of it a pixel overlaps.
fn pieces_under(size: Int, pixels: Int, pixel: Int, take edges: List<Int>) -> List<(Int, Int)> {
  edges.sort()
  var pieces = List<(Int, Int)>()
  for i in 1..edges.size {
    overlap = overlap_of(size, pixels, pixel, edges[i - 1], edges[i])
    if overlap > 0 { pieces.push((edges[i - 1], overlap)) }
  }

  pieces
}

fn overlap_of(size: Int, pixels: Int, pixel: Int, from: Int, to: Int) -> Int {
  min(to.clamp(0, size) * pixels, (pixel + 1) * size)
    - max(from.clamp(0, size) * pixels, pixel * size)
}

pub fn peak(parts: [Part]) -> Pixel {
  if parts.is_empty() { return :uncovered }
  :water(parts.filter_map(each => each.height).max_by(height => height) else return :dry)
}

pub fn trough(parts: [Part]) -> Pixel {
  if parts.is_empty() { return :uncovered }
  :water(parts.filter_map(each => each.height).min_by(height => height) else return :dry)
}

// Returns none if no part is wet.
pub fn mean(parts: [Part]) -> F64? {
  var volume = 0.0, area = 0.0
  for each in parts {
    height = each.height else continue
    volume += F64(height) * each.share
    area += each.share
  }

  if area > 0.0 { volume / area } else { none }
}

// This is close enough for heights of up to 10.
pub fn is_mean(pixel: Pixel, parts: [Part]) -> Bool {
  expected = mean(parts) else return pixel == peak(parts)
  pixel is :water(height) and (F64(height) - expected).abs() < 1e-6
}

// Returns the cells that a reading is the mean of, with each one's bilinear weight as its share.
pub fn parts_at(grids: [RawGrid], x: Int, y: Int) -> List<Part> {
  own = cell_at(grids, x, y) else return []
  if height_of(grids, own) is none { return [Part { cell: own, height: none, share: 1.0 }] }

  at = grids[own.grid].layout
  var parts = List<Part>()
  for (row, tall) in weights_at(y - at.y, at.cell_height, at.rows) {
    for (column, wide) in weights_at(x - at.x, at.cell_width, at.columns) {
      cell = Cell { grid: own.grid, row, column }
      if is_hidden(grids, cell) { continue }
      parts.push(Part { cell, height: height_of(grids, cell), share: wide * tall })
    }
  }

  // With no water on either side, what's diagonally opposite only meets the own cell at a corner.
  has_wet_side = parts.any(each => {
    each.height is not none and (each.cell.row == own.row) != (each.cell.column == own.column)
  })

  if has_wet_side { parts } else { parts.filter(each => each.cell == own) }
}

// A cell's weight falls in a straight line from 1 at its center to 0 at the next. A point beyond
// the outermost center is moved onto it. Distances are in half units.
fn weights_at(point: Int, cell_size: Int, cells: Int) -> List<(Int, F64)> {
  centers = List.filled_by(cells, cell => (2 * i128(cell) + 1) * cell_size)
  at = min(max(2 * i128(point), centers[0]), centers[cells - 1])
  spacing = 2 * i128(cell_size)

  var weights = List<(Int, F64)>()
  for cell, center in centers {
    distance = max(at - center, center - at)
    if distance < spacing { weights.push((cell, F64(spacing - distance) / F64(spacing))) }
  }

  weights
}

// A hidden cell doesn't even contribute to a pixel that shows just its own ground.
fn is_hidden(grids: [RawGrid], cell: Cell) -> Bool {
  at = grids[cell.grid].layout
  (x, y) = (at.x + cell.column * at.cell_width, at.y + cell.row * at.cell_height)
  view = Viewport { x, y, width: at.cell_width, height: at.cell_height, columns: 1, rows: 1 }
  parts_of_large(grids, view, 0, 0).all(each => each.cell != cell)
}

// The cells under one pixel in one frame.
pub data Sighting { time: Int, parts: List<Part> }

// Keeps every wet cell of every frame, and searches them for each answer.
pub fn hazard(sightings: [Sighting], band: Band) -> Hazard {
  var wet = List<Reading>()
  for sighting in sightings {
    for each in sighting.parts {
      if each.height is some(height) { wet.push(Reading { height, time: sighting.time }) }
    }
  }

  if sightings.all(sighting => sighting.parts.is_empty()) { return :uncovered }
  highest = wet.max_by(each => each.height) else return :dry
  lowest = wet.min_by(each => each.height) else return :dry
  outside = wet.filter(each => each.height > band.high or each.height < band.low)
  first_wet = wet.min_by(each => each.time) else return :dry
  dry_times = sightings.filter(each => peak(each.parts) == :dry).map(each => each.time)

  :water(Wave {
    highest: first_at(wet, highest.height),
    lowest: first_at(wet, lowest.height),
    arrival: outside.map(each => each.time).min(),
    flooding: if dry_times.any(time => time < first_wet.time) { first_wet.time } else { none },
    dry_time: dry_times.min(),
  })
}

fn first_at(wet: [Reading], height: F32) -> Reading {
  times = wet.filter(each => each.height == height).map(each => each.time)
  Reading { height, time: times.min() else panic("some cell has that height") }
}
