test label {
  11.0, 10.0           => :about(_)
  -11.0, 10.0          => :about(_)
  1.0, 0.0             => :about(_)
  9.0, 10.0            => :indistinguishable_from_zero(_)
  -9.0, 10.0           => :indistinguishable_from_zero(_)
  10.0, 10.0           => :indistinguishable_from_zero(_)
  0.0, 0.0             => :indistinguishable_from_zero(_)
  1e30, F64.infinity() => :indistinguishable_from_zero(_)
}

test "an interval includes its ends" {
  interval = Interval { value: 5.0, margin: 2.0 }
  expect interval.low() == 3.0 and interval.high() == 7.0
  expect [2.9, 3.0, 7.0, 7.1].map(x => interval.has(x)) == [false, true, true, false]
}

test "an interval isn't clamped at zero" {
  interval = Interval { value: -5.0, margin: 2.0 }
  expect interval.low() == -7.0 and interval.high() == -3.0
}

test "an infinite margin rules nothing out, on either side" {
  interval = Interval { value: 5.0, margin: F64.infinity() }
  expect interval.low() == -F64.infinity() and interval.high() == F64.infinity()
}
