test label {
  11.0, 10.0           => :about(_)
  -11.0, 10.0          => :about(_)
  1.0, 0.0             => :about(_)
  9.0, 10.0            => :indistinguishable_from_zero(_)
  -9.0, 10.0           => :indistinguishable_from_zero(_)
  10.0, 10.0           => :indistinguishable_from_zero(_)
  0.0, 0.0             => :indistinguishable_from_zero(_)
  1e30, F64.infinity() => :indistinguishable_from_zero(_)
}

test "an interval includes its ends" {
  interval = Interval { value: 5.0, margin: 2.0 }
  expect interval.low() == 3.0 and interval.high() == 7.0
  expect [2.9, 3.0, 7.0, 7.1].map(x => interval.has(x)) == [false, true, true, false]
}

test "an interval isn't clamped at zero" {
  interval = Interval { value: -5.0, margin: 2.0 }
  expect interval.low() == -7.0 and interval.high() == -3.0
}

test "an infinite margin rules nothing out, on either side" {
  interval = Interval { value: 5.0, margin: F64.infinity() }
  expect interval.low() == -F64.infinity() and interval.high() == F64.infinity()
}

test "an estimate prints its margin and its label" {
  expect "{label(12345.6, 789.1)}" == "12346 ± 789"
  expect "{label(1.2345, 0.0612)}" == "1.234 ± 0.061"
  expect "{label(-3.0, 40.0)}" == "indistinguishable from zero (-3 ± 40)"
  expect "{label(0.0, 0.0)}" == "indistinguishable from zero (0 ± 0)"
  expect "{label(8.0, F64.infinity())}" == "indistinguishable from zero (8 ± infinity)"
}

fn printed_exactly(value: F64) -> Text {
  (number, margin) = "{Interval { value, margin: 0.0 }}".cut_text(" ± ")
  expect margin == "0"
  number
}

// The two numbers reach every finite float.
type Mantissa = Int where -(1 << 53) < it < 1 << 53
type Exponent = Int where -1074 <= it <= 971

test "with no margin, any value prints as a plain decimal that reads back" (
  mantissa: Mantissa,
  exponent: Exponent,
) {
  value = F64(mantissa).ldexp(exponent)
  number = printed_exactly(value)
  expect number.to_float() == value
  expect number.bytes.all(byte => byte is '0'..='9' | '-' | '.')

  // With one place fewer, neither the decimal below it nor the one above would read back.
  if number.cut('.') is (whole, some(places)) {
    digits = "{whole}{places}".to_int() else panic("no float needs that many digits")
    for shorter in [digits.abs() / 10, digits.abs() / 10 + 1] {
      expect F64.from_decimal(shorter, 1 - places.size) != value.abs()
    }
  }
}

test printed_exactly {
  -0.5                  => "-0.5"
  1.5e-7                => "0.00000015"
  4503599627370495.5    => "4503599627370495.5"
  -0.0                  => "0"
  9223372036854775808.0 => "9223372036854775808"
}
