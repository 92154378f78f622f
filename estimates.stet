// An estimate, its margin, and whether it can be told from zero.

// The true answer is within `margin` of `value`, with the confidence that was asked for. The margin
// is infinite if the sketch is too small to give that confidence.
pub data Interval { value: F64, margin: F64 }

// The label is a case and not a flag, so that noise isn't read as an answer by accident.
pub type Estimate = about(Interval) | indistinguishable_from_zero(Interval)

pub fn label(value: F64, margin: F64) -> Estimate {
  claim identical(result.interval(), Interval { value, margin })
  claim result.is_labeled_correctly()

  // An interval that reaches zero is never passed off as an answer.
  claim if result is :about(found) { not found.has(0.0) }

  interval = Interval { value, margin }
  if value.abs() > margin { :about(interval) } else { :indistinguishable_from_zero(interval) }
}

// Returns the numbers, whatever the label.
pub fn Estimate.interval(self) -> Interval {
  match self {
    :about(interval) | :indistinguishable_from_zero(interval) => interval
  }
}

pub fn Interval.low(self) -> F64 { @value - @margin }
pub fn Interval.high(self) -> F64 { @value + @margin }
pub fn Interval.has(self, answer: F64) -> Bool { @low() <= answer <= @high() }

pub Interval is Shown {
  fn text(self) -> Text {
    if not @margin.is_finite() { return "{@value.to_fixed(0)} ± infinity" }
    if @margin == 0.0 { return "{exact_text(@value)} ± 0" }

    // Both numbers get enough places to show two digits of the margin.
    places = (1.0 - @margin.log10().floor()).to_int_clamped(0, 100)
    "{@value.to_fixed(places)} ± {@margin.to_fixed(places)}"
  }
}

// Prints a value without rounding it. `without_exponent` would end a large whole number in zeros,
// whereas `to_fixed` prints all its digits.
fn exact_text(value: F64) -> Text {
  if value == value.trunc() { value.to_fixed(0) } else { value.without_exponent() }
}

pub Estimate is Shown {
  fn text(self) -> Text {
    match self {
      :about(interval) => interval.text()
      :indistinguishable_from_zero(interval) => "indistinguishable from zero ({interval})"
    }
  }
}

pub spec fn Estimate.is_labeled_correctly(self) -> Bool {
  (self is :about(_)) == (@interval().value.abs() > @interval().margin)
}

pub spec fn Estimate.reports(self, value: F64, margin: F64) -> Bool {
  identical(@interval(), Interval { value, margin })
}
