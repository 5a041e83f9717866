// Why strips that are each painted right make a picture that keeps the rules.

part of scene

// The pixel is what a mode makes of the tiles' cells under it.
spec fn is_painted_from(
  pixel: F32,
  mode: Mode,
  grids: [Grid],
  tiles: [Tile],
  place: Place,
) -> Bool {
  match mode {
    :average => identical(pixel, mean_of(grids, tiles, place))
    :peak => is_extreme_of(pixel, :up, grids, tiles, place)
    :trough => is_extreme_of(pixel, :down, grids, tiles, place)
  }
}

// What the picture holds at a position in its list, once that pixel's strip has been painted.
spec fn is_finished(pixel: F32, scene: Scene, axes: Axes, mode: Mode, at: Int) -> Bool {
  opaque
  place = Place { axes, column: at.floor_mod(axes.x.count), row: at.floor_div(axes.x.count) }
  is_painted_from(pixel, mode, scene.grids, scene.tiles, place)
}

// The pixels that have had their turn are finished, and the others are untouched.
spec fn is_painted_up_to(heights: [F32], scene: Scene, plan: Plan, mode: Mode, turn: Int) -> Bool {
  every at, height in heights {
    if plan.has_done(at, turn) {
      is_finished(height, scene, plan.axes, mode, at)
    } else {
      identical(height, uncovered_mark)
    }
  }
}

proof fn strip_finishes(pixel: F32, scene: Scene, axes: Axes, mode: Mode, strip: Strip, at: Int) {
  require strip.is_cut_from(axes, scene.tiles)
  require 0 <= at < (strip.rows.end - strip.rows.start) * axes.x.count
  require is_painted_from(pixel, mode, scene.grids, strip.tiles, strip.place_of(at))
  claim is_finished(pixel, scene, axes, mode, strip.rows.start * axes.x.count + at)

  place = strip.place_of(at)
  position = strip.rows.start * axes.x.count + at
  prove position.floor_div(axes.x.count) == place.row
    and position.floor_mod(axes.x.count) == place.column
  prove every tile in scene.tiles {
    every cell: Cell {
      if is_under(scene.grids, tile, cell, place) { shows_in(tile, axes, strip.rows) }
    }
  } by {
    prove axes.x.ticks_between(place.column, tile.x.start, tile.x.end) > 0
    prove axes.y.ticks_between(place.row, tile.y.start, tile.y.end) > 0
  }

  strip_has_the_total(:area, scene.grids, scene.tiles, place, strip.rows)
  strip_has_the_total(:volume, scene.grids, scene.tiles, place, strip.rows)
  prove identical(waterless(strip.tiles, place), waterless(scene.tiles, place))
}

// The tiles that a strip leaves out would have added nothing.
proof fn strip_has_the_total(
  measure: Measure,
  grids: [Grid],
  tiles: [Tile],
  place: Place,
  rows: Span,
) {
  require every tile in tiles {
    if is_shown(tile, place) { shows_in(tile, place.axes, rows) }
  }

  claim identical(
    total(measure, grids, tiles.filter(tile => shows_in(tile, place.axes, rows)), place),
    total(measure, grids, tiles, place),
  )

  if tiles.size > 0 {
    strip_has_the_total(measure, grids, tiles[..tiles.size - 1], place, rows)
  }
}

proof fn finished_picture(heights: [F32], scene: Scene, axes: Axes, view: Viewport, mode: Mode) {
  require axes.is_of(view), heights.size == view.columns * view.rows
  require every at, height in heights { is_finished(height, scene, axes, mode, at) }
  claim every row in 0..view.rows {
    every column in 0..view.columns {
      height = heights[row * view.columns + column]
      match mode {
        :average =>
          identical(height, mean_of(scene.grids, scene.tiles, Place { axes, column, row }))
        :peak => is_peak(pixel_of(height), scene.grids, Spot { view, column, row })
        :trough => is_trough(pixel_of(height), scene.grids, Spot { view, column, row })
      }
    }
  } by {
    at = row * view.columns + column
    if mode is not :average {
      finished_peak(heights[at], scene, axes, mode, Spot { view, column, row })
    }
  }
}

proof fn finished_peak(height: F32, scene: Scene, axes: Axes, mode: Mode, spot: Spot) {
  require axes.is_of(spot.view),
    0 <= spot.column < spot.view.columns,
    0 <= spot.row < spot.view.rows
  require is_finished(height, scene, axes, mode, spot.row * spot.view.columns + spot.column)
  claim if mode is :peak { is_peak(pixel_of(height), scene.grids, spot) }
  claim if mode is :trough { is_trough(pixel_of(height), scene.grids, spot) }

  place = Place { axes, column: spot.column, row: spot.row }
  prove is_painted_from(height, mode, scene.grids, scene.tiles, place)
  prove every cell: Cell {
    is_under_any(scene.grids, scene.tiles, cell, place) == contributes(scene.grids, cell, spot)
  } by {
    under_is_contributing(scene.grids, scene.tiles, cell, place, spot)
  }
}

// The same for one pixel of one strip, as a summary paints them.
internal proof fn painted_strip(
  pixel: F32,
  direction: Direction,
  scene: Scene,
  strip: Strip,
  at: Int,
  spot: Spot,
) {
  require strip.axes.is_of(spot.view), strip.is_cut_from(strip.axes, scene.tiles)
  require 0 <= at < (strip.rows.end - strip.rows.start) * spot.view.columns
  require 0 <= spot.column < spot.view.columns, 0 <= spot.row < spot.view.rows
  require spot.row * spot.view.columns + spot.column == strip.rows.start * spot.view.columns + at
  require is_extreme_of(pixel, direction, scene.grids, strip.tiles, strip.place_of(at))
  claim if direction is :up { is_peak(pixel_of(pixel), scene.grids, spot) }
  claim if direction is :down { is_trough(pixel_of(pixel), scene.grids, spot) }

  mode = if direction is :up { Mode.peak } else { Mode.trough }
  strip_finishes(pixel, scene, strip.axes, mode, strip, at)
  finished_peak(pixel, scene, strip.axes, mode, spot)
}
