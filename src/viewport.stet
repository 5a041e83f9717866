// The ground that a picture shows, and where its pixels' edges fall.

import ./span { Span }

// A rectangle of ground, in the grids' units, and how many pixels to divide it into. Pixel (0, 0)
// has the least x and y, as a grid's first cell does.
pub data Viewport { x: Int, y: Int, width: Int, height: Int, columns: Int, rows: Int }

pub type ViewportError = not_positive | too_large

ViewportError is Shown {
  fn text(self) -> Text {
    match self {
      :not_positive => "a viewport's width, height, columns and rows must all be at least 1"
      :too_large => "the viewport's far edge, or its size times its pixels, doesn't fit in 64 bits"
    }
  }
}

// A picture's columns, or its rows.
//
// A pixel's edge needn't fall on a whole unit of ground, so positions are measured in *ticks* from
// the viewport's edge. A unit has as many ticks as there are pixels, and a pixel has as many as
// there are units. Every edge of a cell or a pixel is then a whole number, and nothing is rounded.
pub data PixelAxis { ground: Span, count: Int }
  where count > 0
    and ground.start < ground.end
    and i128(ground.end) - ground.start <= Int.max_value() / count

fn PixelAxis.new(start: Int, size: Int, count: Int) -> PixelAxis {
  if size < 1 or count < 1 { fail ViewportError.not_positive }
  if size.checked_mul(count) is none { fail ViewportError.too_large }
  end = start.checked_add(size) else fail ViewportError.too_large
  PixelAxis { ground: Span { start, end }, count }
}

pub fn PixelAxis.pixel_ticks(self) -> Int { @ground.size() }

pub fn PixelAxis.ticks_to(self, point: Int) -> Int {
  require @ground.start <= point <= @ground.end

  (point - @ground.start) * @count
}

// How many ticks of a pixel the ground from `start` to `end` covers. It's 0 or less if none.
pub spec fn PixelAxis.ticks_between(self, pixel: Int, start: Int, end: Int) -> Int {
  size = @ground.end - @ground.start
  min((min(end, @ground.end) - @ground.start) * @count, (pixel + 1) * size)
    - max((max(start, @ground.start) - @ground.start) * @count, pixel * size)
}

// Returns the pixels that show some of a span. One that only touches its end shows none of it.
pub fn PixelAxis.pixels_over(self, span: Span) -> Span {
  spec size = @ground.end - @ground.start
  spec from = (max(span.start, @ground.start) - @ground.start) * @count
  spec to = (min(span.end, @ground.end) - @ground.start) * @count
  claim every pixel: Int {
    result.has(pixel) == (max(pixel * size, from) < min((pixel + 1) * size, to))
  }

  claim 0 <= result.start < result.end <= @count or result.start == result.end == 0

  visible = @ground.overlap(span)
  if visible.is_empty() { return Span { start: 0, end: 0 } }

  start = @ticks_to(visible.start) / @pixel_ticks()
  end = @ticks_to(visible.end).ceil_div(@pixel_ticks())
  prove every pixel: Int { (pixel < end) == (pixel * size < to) }
  Span { start, end }
}

// Returns the units of ground that a run of pixels shows some of.
pub fn PixelAxis.ground_under(self, pixels: Span) -> Span {
  require 0 <= pixels.start < pixels.end <= @count
  spec size = @ground.end - @ground.start
  claim every point: Int {
    (point < result.end) == ((point - @ground.start) * @count < pixels.end * size)
      and (point > result.start) == ((point - @ground.start) * @count > pixels.start * size)
  }

  Span {
    start: @ground.start + pixels.start * @pixel_ticks() / @count,
    end: @ground.start + (pixels.end * @pixel_ticks()).ceil_div(@count),
  }
}

// The two axes of a viewport that has been checked.
pub data Axes { x: PixelAxis, y: PixelAxis }

pub fn Axes.new(view: Viewport) -> Axes fails ViewportError {
  claim succeeds == is_valid(view)
  claim if succeeds { result.is_of(view) }

  x = PixelAxis.new(view.x, view.width, view.columns)
  y = PixelAxis.new(view.y, view.height, view.rows)
  if view.columns.checked_mul(view.rows) is none { fail :too_large }
  Axes { x, y }
}

pub spec fn is_valid(view: Viewport) -> Bool {
  view.width > 0
    and view.height > 0
    and view.columns > 0
    and view.rows > 0
    and max(view.x + view.width, view.y + view.height) <= Int.max_value()
    and max(view.width * view.columns, view.height * view.rows) <= Int.max_value()
    and view.columns * view.rows <= Int.max_value()
}

pub spec fn Axes.is_of(self, view: Viewport) -> Bool {
  @x.ground.start == view.x
    and @x.ground.end == view.x + view.width
    and @x.count == view.columns
    and @y.ground.start == view.y
    and @y.ground.end == view.y + view.height
    and @y.count == view.rows
}
