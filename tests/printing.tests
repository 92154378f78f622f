// How estimates and refusals print.

import joinsize {
  CannotShrink, Estimate, Interval, Mismatch, Overflow, Shape, Sketch, TrackingMismatch,
}
import ./helpers { most, sketch_of, sketch_of_ints, usual_shape }

fn about(value: F64, margin: F64) -> Estimate { :about(Interval { value, margin }) }

fn near_zero(value: F64, margin: F64) -> Estimate {
  :indistinguishable_from_zero(Interval { value, margin })
}

test "an estimate prints its margin and its label" {
  expect "{about(12345.6, 789.1)}" == "12346 ± 789"
  expect "{about(1.2345, 0.0612)}" == "1.234 ± 0.061"
  expect "{near_zero(-3.0, 40.0)}" == "indistinguishable from zero (-3 ± 40)"
  expect "{near_zero(0.0, 0.0)}" == "indistinguishable from zero (0 ± 0)"
  expect "{near_zero(8.0, F64.infinity())}" == "indistinguishable from zero (8 ± infinity)"
}

// No estimate has such a margin, but a caller can build an Interval of its own.
test "a negative margin prints with no decimal places" {
  expect "{Interval { value: 1.25, margin: -0.75 }}" == "1 ± -1"
}

fn printed_exactly(value: F64) -> Text {
  (number, margin) = "{Interval { value, margin: 0.0 }}".cut_text(" ± ")
  expect margin == "0"
  number
}

// The two numbers reach every finite float.
type Mantissa = Int where -(1 << 53) < it < 1 << 53
type Exponent = Int where -1074 <= it <= 971

test "with no margin, any value prints as a plain decimal that reads back" (
  mantissa: Mantissa,
  exponent: Exponent,
) {
  value = F64(mantissa).ldexp(exponent)
  number = printed_exactly(value)
  expect number.to_float() == value
  expect number.bytes.all(byte => byte is '0'..='9' | '-' | '.')

  // With one place fewer, neither the decimal below it nor the one above would read back.
  if number.cut('.') is (whole, some(places)) {
    digits = "{whole}{places}".to_int() else panic("no float needs that many digits")
    for shorter in [digits.abs() / 10, digits.abs() / 10 + 1] {
      expect F64.from_decimal(shorter, 1 - places.size) != value.abs()
    }
  }
}

test printed_exactly {
  -0.5                  => "-0.5"
  1.5e-7                => "0.00000015"
  4503599627370495.5    => "4503599627370495.5"
  -0.0                  => "0"
  9223372036854775808.0 => "9223372036854775808"
}

test "an exact skew or distance prints all its digits" {
  var ours = sketch_of([("ann", 2), ("bo", 1)], ["ann", "bo"])
  theirs = sketch_of([("ann", 1)], ["ann", "bo"])
  expect ours.skew() is some(skew) and "{skew}" == "1.6666666666666667 ± 0"
  expect "{ours.distance(theirs)}" == "1.4142135623730951 ± 0"
  expect "{ours.join_size(theirs)}" == "2 ± 0"
  expect "{ours.distance(ours)}" == "indistinguishable from zero (0 ± 0)"
  ours.insert("ann")
  expect ours.skew() is some(higher) and "{higher}" == "2.5 ± 0"
}

test "an exact skew just above 1 doesn't read as if no key repeats" {
  (key_count, repeats, printed) =
    each((100, 16, "1.2758620689655173 ± 0"), (99_999, 1, "1.00002 ± 0"))
  var sketch = Sketch(usual_shape)
  for key in 0..key_count { sketch.track_int(key) }
  for key in 0..key_count { sketch.insert_int(key) }
  for key in 0..repeats { sketch.insert_int(key) }
  expect sketch.skew() is some(skew) and "{skew}" == printed
}

test "an overflow says what happened" {
  expect "{Overflow {}}" == "the change would overflow a counter of the sketch"
}

test "a mismatch says what differs" {
  ours = Shape { seed: 1, rows: 4, buckets: 6 }
  expect "{Mismatch { ours, theirs: Shape { ..ours, seed: 2 } }}"
    == "the sketches don't match: one has seed 1 and 4 x 6 counters, and the other seed 2 and 4 x 6 counters"
}

test "a refused merge says which key it was, whatever its kind" {
  expect "{TrackingMismatch { key: :bytes("42".bytes) }}"
    == `the sketches can't be merged: only one tracks the key "42"`
  expect "{TrackingMismatch { key: :number(42) }}".ends_with("the key 42")
  expect "{TrackingMismatch { key: :bytes([0xff, 0]) }}".ends_with("the key 0xff00")
}

test "a refusal to shrink says both sizes, and why" {
  ours = Shape { seed: 2027, rows: 9, buckets: 6 }
  refusal = CannotShrink {
    ours,
    wanted: Shape { ..ours, rows: 3, buckets: 4 },
    reason: :not_a_divisor,
  }

  expect "{refusal}"
    == "a sketch of 9 x 6 counters can't be shrunk to 3 x 4: the new number of buckets has to divide the old"
}

test "a refusal to shrink says when the size is larger" {
  expect sketch_of([]).shrunk_to(10, 4096) fails refusal
    and "{refusal}"
      == "a sketch of 9 x 4096 counters can't be shrunk to 10 x 4096: it can't gain rows or buckets"
}

test "a refusal to shrink says when a counter would overflow" {
  sketch = sketch_of_ints([(0, most), (6, -most)], shape: Shape { seed: 2027, rows: 1, buckets: 2 })
  expect sketch.shrunk_to(1, 1) fails refusal
    and "{refusal}"
      == "a sketch of 1 x 2 counters can't be shrunk to 1 x 1: a counter would overflow"
}
