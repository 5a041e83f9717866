// What's true partway through the sweep over rows.

part of tiles

// Each grid has ended by y, or is in one of the two lists, and both of those are in order.
spec fn is_swept(
  footprints: [Footprint],
  waiting: [Footprint],
  crossing: [Footprint],
  y: Int,
) -> Bool {
  (every each in waiting { footprints.has(each) and y <= each.y.start })
    and (every each in crossing { footprints.has(each) and each.y.start <= y })
    and (every each in footprints { each.y.end <= y or waiting.has(each) or crossing.has(each) })
    and (every j in 0..waiting.size {
      every i in 0..j { waiting[i].y.start >= waiting[j].y.start }
    })
    and (every j in 0..crossing.size {
      every i in 0..j { crossing[i].x.start <= crossing[j].x.start }
    })
}

// No tile goes past y, and the growing ones reach it.
spec fn Tiling.ends_at(self, y: Int) -> Bool {
  (every tile in @tiles { tile.y.start < tile.y.end <= y })
    and every index in @growing { index < @tiles.size and @tiles[index].y.end == y }
}

// The only changes are that some stretches became new tiles, and others made old ones taller.
spec fn is_grown(tiles: [Tile], before: [Tile], rows: Span, stretches: [Stretch]) -> Bool {
  before.size <= tiles.size and every i, tile in tiles {
    is_new = tile.y.end == rows.end
      and any stretch in stretches { stretch.grid == tile.grid and stretch.x == tile.x }
    if i < before.size {
      was = before[i]
      tile.grid == was.grid
        and tile.x == was.x
        and tile.y.start == was.y.start
        and (tile.y.end == was.y.end or (is_new and was.y.end == rows.start))
    } else {
      is_new and tile.y.start == rows.start
    }
  }
}
