// The join, self-join, skew and distance of a few untracked keys, whose answers are known.

import joinsize { Confidence, Estimate, Interval, Shape, Sketch }
import ./helpers { most, sketch_of, tiny }

test "a few keys give exact sizes" {
  left = sketch_of([("a", 3), ("b", 4), ("c", 1)])
  right = sketch_of([("a", 10), ("b", 5), ("d", 2)])
  expect left.join_size(right) is :about(Interval { value, .. }) and value == 50.0
  expect right.join_size(left) == left.join_size(right)
  expect left.self_join_size() is :about(pairs) and pairs.value == 26.0
}

// These margins were worked out by hand, from the bound in margins.stet.
test "the margins are the ones that the bound gives" {
  var left = Sketch(Shape { seed: 1, rows: 1, buckets: 15_000 }), right = copy left
  left.insert("a", 20)
  right.insert("a", 30)

  // The error is sqrt(2 / (15,000 * 0.01 / 3)) = 0.2, and 600 * 0.2 / 0.8 = 150.
  expect left.join_size(right).interval().margin.is_near(150.0, 1e-9)

  // The error is sqrt(2 / (15,000 / 75)) = 0.1, and 400 * 0.1 / 0.9 = 44.4.
  expect left.self_join_size(1.0 - 1.0 / 75.0).interval().margin.is_near(400.0 / 9.0, 1e-9)
}

test "a small join of large streams is indistinguishable from zero" {
  left = sketch_of([("a", 1000), ("shared", 2)])
  right = sketch_of([("b", 1000), ("shared", 3)])
  expect left.join_size(right) is :indistinguishable_from_zero(pairs) and pairs.has(6.0)
}

test "an empty stream joins with nothing" {
  nothing = Estimate.indistinguishable_from_zero(Interval { value: 0.0, margin: 0.0 })
  expect sketch_of([]).join_size(sketch_of([("a", 9)])) == nothing
  expect sketch_of([]).self_join_size() == nothing
}

test "negative frequencies can give a negative join" {
  estimate = sketch_of([("a", -30)]).join_size(sketch_of([("a", 30)]))
  expect estimate is :about(pairs) and pairs.value == -900.0
}

test "a sketch that's too small vouches for nothing" {
  var sketch = tiny(1)
  sketch.insert("a", 100)
  expect sketch.self_join_size() is :indistinguishable_from_zero(pairs) and pairs.has(1e30)
}

test "the largest counters can be multiplied" {
  sketch = sketch_of([("a", most), ("b", -most), ("c", most)])
  expect sketch.join_size(sketch) is :about(pairs) and pairs.value == 3.0 * F64(most).powi(2)
}

test "skew runs from 1 to the total" {
  expect sketch_of([("a", 1), ("b", 1), ("c", 1)]).skew()?.interval().value == 1.0
  expect sketch_of([("a", 3), ("b", 1)]).skew()?.interval().value == 2.5
  expect sketch_of([("a", 4)]).skew()?.interval().value == 4.0
  expect sketch_of([]).skew() is none and sketch_of([("a", -1)]).skew() is none
}

test "distance is Euclidean" {
  left = sketch_of([("a", 10), ("b", 4), ("same", 1000)])
  right = sketch_of([("a", 7), ("same", 1000)])
  expect left.distance(right) is :about(distance) and distance.value == 5.0
  expect right.distance(left) == left.distance(right)
  expect left.distance(left) is :indistinguishable_from_zero(distance) and distance.high() == 0.0
}

test "the margins of distance and skew follow from the self-join's" {
  empty = Sketch(Shape { seed: 1, rows: 1, buckets: 800 })
  var sketch = copy empty
  sketch.insert("a", 30)

  // The error is sqrt(2 / (800 * 0.25)) = 0.1, so a self-join of 900 may really be 1,000.
  expect sketch.distance(empty, 0.75).interval().high().is_near(1000.0.sqrt(), 1e-9)
  expect sketch.skew(0.75) is some(skew) and skew.interval().high().is_near(1000.0 / 30.0, 1e-9)
}

test "distance is right for the largest counters" {
  huge = sketch_of([("a", most)])
  expect huge.distance(sketch_of([("a", most - 1)])).interval().value == 1.0
  expect huge.distance(sketch_of([("a", -most)])).interval().value == 2.0 * F64(most)
}

test "more confidence widens the margin, up to the ends of its range" {
  sketch = sketch_of([("a", 5)])
  levels: List<Confidence> = [1e-300, 0.5, 0.99, 1.0 - F64.epsilon() / 2.0]
  joins = levels.map(level => sketch.join_size(sketch, level).interval().margin)
  self_joins = levels.map(level => sketch.self_join_size(level).interval().margin)
  for widths in [joins, self_joins] { expect 0.0 < widths[0] < widths[1] < widths[2] < widths[3] }
}
