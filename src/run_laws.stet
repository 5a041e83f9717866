// What must never happen to a summary, however it's worked out.

part of summary

spec fn has_all_frames_of(summary: Summary, other: Summary) -> Bool {
  summary.view == other.view and summary.band == other.band and every frame in other.frames {
    any same in summary.frames { identical(same, frame) }
  }
}

// The order of the frames, their repeats, and how they were split and combined never change a bit.
pub proof fn same_frames_give_the_same_summary(a: Summary, b: Summary, column: Int, row: Int) {
  require has_all_frames_of(a, b), has_all_frames_of(b, a)
  require 0 <= column < a.view.columns, 0 <= row < a.view.rows
  claim identical(a.at(column, row), b.at(column, row))

  spot = Spot { view: a.view, column, row }
  sees_as_much(a, b, spot)
  sees_as_much(b, a, spot)
}

// More frames never make a place look safer. Its water stays water, its range never narrows, and
// a wave that had arrived is neither forgotten nor put later.
pub proof fn more_frames_never_hide_a_wave(few: Summary, more: Summary, column: Int, row: Int) {
  require has_all_frames_of(more, few)
  require 0 <= column < few.view.columns, 0 <= row < few.view.rows
  claim if few.at(column, row) is :water(before) {
    more.at(column, row) is :water(after)
      and after.highest.height >= before.highest.height
      and after.lowest.height <= before.lowest.height
      and if before.arrival is some(time) { after.arrival is some(sooner) and sooner <= time }
  }

  sees_as_much(more, few, Spot { view: few.view, column, row })
}
