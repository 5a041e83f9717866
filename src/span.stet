// A half-open interval along one axis, which holds start but not end.

pub data Span { start: Int, end: Int }

pub fn Span.has(self, at: Int) -> Bool { @start <= at < @end }

pub fn Span.is_empty(self) -> Bool { @end <= @start }

pub fn Span.size(self) -> Int { @end - @start }

// Returns the part that both spans hold, which may be empty.
pub fn Span.overlap(self, other: Span) -> Span {
  claim every at: Int { result.has(at) == (@has(at) and other.has(at)) }

  Span { start: max(@start, other.start), end: min(@end, other.end) }
}
