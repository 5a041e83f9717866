// The terms that the claims about scenes and pictures use. They're written from the spec, in what
// the caller gave, and know nothing of tiles, strips or walks. None of this is ever run.
//
// A point (x, y) stands for the unit square of ground that has its corner there.

import ./grid { Grid, Layout }

pub spec fn covers(layout: Layout, x: Int, y: Int) -> Bool {
  layout.x <= x < layout.x + layout.columns * layout.cell_width
    and layout.y <= y < layout.y + layout.rows * layout.cell_height
}

pub spec fn cell_area(layout: Layout) -> Int { layout.cell_width * layout.cell_height }

// The grid covers the point, and no grid that does has smaller cells, or ties and comes later.
pub spec fn owns(grids: [Grid], grid: Int, x: Int, y: Int) -> Bool {
  0 <= grid < grids.size and covers(grids[grid].layout, x, y) and every i, other in grids {
    if covers(other.layout, x, y) {
      cell_area(grids[grid].layout) < cell_area(other.layout)
        or (cell_area(grids[grid].layout) == cell_area(other.layout) and grid >= i)
    }
  }
}
