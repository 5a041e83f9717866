// The heights at which the sea counts as calm.

// Both ends are calm. A wave has arrived once the water is above `high` or below `low`.
pub data Band { low: F32, high: F32 }

pub type BandError = not_finite | low_above_high

BandError is Shown {
  fn text(self) -> Text {
    match self {
      :not_finite => "both ends of a calm band must be finite"
      :low_above_high => "a calm band's low end can't be above its high end"
    }
  }
}

internal fn Band.check(self) fails BandError {
  if not (@low.is_finite() and @high.is_finite()) { fail :not_finite }
  if @low > @high { fail :low_above_high }
}

// Whether all the water from `lowest` to `highest` is calm.
internal inline fn Band.holds(self, lowest: F32, highest: F32) -> Bool {
  @low <= lowest and highest <= @high
}
