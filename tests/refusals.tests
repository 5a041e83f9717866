// Which message a call gives when it has two things wrong.

import wavegrids { Band, Grid, Layout, Summary, Viewport }
import ./runs { calm }
import ./samples { wide_view }

fn refusal_of_summary(view: Viewport, band: Band) -> Text? {
  _ = Summary.new(view, band) catch e { return "{e}" }
  none
}

test "a summary's viewport is checked before its band" {
  expect refusal_of_summary(Viewport { ..wide_view, columns: 0 }, Band { low: 1.0, high: 0.0 })
    == "a viewport's width, height, columns and rows must all be at least 1"
}

test "a band's ends are checked before their order" {
  expect refusal_of_summary(wide_view, Band { low: F32.infinity(), high: 0.0 })
    == "both ends of a calm band must be finite"
}

test "combining compares the viewports before the bands" {
  var summary = Summary.new(wide_view, calm), message = ""
  other = Summary.new(Viewport { ..wide_view, x: 1 }, Band { ..calm, high: 0.5 })
  summary.combine(other) catch e { message = "{e}" }
  expect message == "summaries with different viewports can't be combined"
}

test "a grid names the first wet cell that isn't finite" {
  layout = Layout { x: 0, y: 0, cell_width: 1, cell_height: 1, columns: 2, rows: 2 }
  heights: List<F32> = [F32.nan(), F32.infinity(), F32.nan(), 1.0]
  var message = ""
  _ = Grid.new(layout, heights, [true, false, false, false]) catch e { message = "{e}" }
  expect message == "the wet cell at column 1, row 0 isn't finite"
}
