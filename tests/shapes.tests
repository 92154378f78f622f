// Choosing a shape, the ranges of arguments, and refusing sketches whose shapes differ.

import joinsize {
  Confidence, Count, Dimension, Fraction, Mismatch, Shape, Sketch, default_confidence,
}
import ./helpers { most }

// With one key that occurs once, both self-join sizes are 1.
fn margin_fraction(shape: Shape, confidence: Confidence) -> F64 {
  var sketch = Sketch(shape)
  sketch.insert("a")
  sketch.join_size(sketch, confidence).interval().margin
}

test "a shape that's chosen for a margin gives it, with no bucket to spare" {
  (fraction, confidence, rows) = (each(0.03, 0.3, 1.0), each(0.5, 0.99, 0.9999), each(4, 9))
  shape = Shape.for_margin(7, fraction, confidence, rows) else panic("the margin is within reach")
  expect shape.seed == 7 and shape.rows == rows
  expect margin_fraction(shape, confidence) <= fraction
  expect margin_fraction(Shape { ..shape, buckets: shape.buckets - 1 }, confidence) > fraction
}

// A program that works out its shape on each run couldn't compare with its saved sketches if these
// changed. The numbers were checked in exact fractions.
test "the same request always gives the same shape" {
  expect Shape { seed: 7 } == Shape { seed: 7, rows: 9, buckets: 4096 }
  expect Shape.for_margin(7, 0.1) == Shape { seed: 7, rows: 9, buckets: 1814 }
  expect Shape.for_margin(7, 0.02)?.buckets == 38_991
  expect Shape.for_margin(7, 0.001)?.buckets == 15_020_470
  expect Shape.for_margin(7, 0.05, 0.9, rows: 4)?.buckets == 11_216
}

// In exact arithmetic, 432 and 3,528 buckets give these very margins.
test "where a margin is met exactly, rounding decides the last bucket" {
  expect Shape.for_margin(7, 0.2, 0.5, rows: 1)?.buckets == 432
  expect Shape.for_margin(7, 0.05, 0.25, rows: 1)?.buckets == 3529
}

test "with the default rows and confidence, a join needs 15 buckets" {
  expect margin_fraction(Shape { seed: 1, buckets: 14 }, default_confidence) == F64.infinity()
  expect margin_fraction(Shape { seed: 1, buckets: 15 }, default_confidence).is_finite()
}

test "no shape gives a margin that's too fine" {
  expect Shape.for_margin(7, each(0.000_059, 1e-5, 1e-300)) is none
}

test "a margin that takes nearly all of the 2^32 buckets still has a shape" {
  expect Shape.for_margin(7, 0.000_059_1) is some(shape) and shape.buckets > 4_290_000_000
}

// Callers rely on these to refuse a number from outside, such as a confidence of 99 for 99%.
test "a number that's out of range is refused, and the ends of each range aren't" {
  nan = 0.0 / 0.0
  expect [-1.0, 0.0, 1.0, 99.0, nan].all(level => Confidence.of(level) is none)
  expect [1e-300, 1.0 - F64.epsilon() / 2.0].all(level => Confidence.of(level) is not none)
  expect [-0.1, 0.0, 1.0 + F64.epsilon(), nan].all(fraction => Fraction.of(fraction) is none)
  expect [1e-300, 1.0].all(fraction => Fraction.of(fraction) is not none)
  expect [-1, 0, (1 << 32) + 1].all(size => Dimension.of(size) is none)
  expect [1, 1 << 32].all(size => Dimension.of(size) is not none)
  expect Count.of(-1) is none and [0, most].all(count => Count.of(count) is not none)
}

const our_shape = Shape { seed: 1, rows: 4, buckets: 6 }

// The last has as many counters as ours, laid out another way.
const other_shapes = [
  Shape { ..our_shape, seed: 2 },
  Shape { ..our_shape, rows: 5 },
  Shape { ..our_shape, buckets: 7 },
  Shape { ..our_shape, rows: 6, buckets: 4 },
]

test "sketches with different seeds or sizes aren't compared" {
  shape = each(other_shapes)
  expect Sketch(our_shape).join_size(Sketch(shape)) fails Mismatch { ours, theirs }
    and ours == our_shape
    and theirs == shape
}

test "a distance isn't measured between sketches with different seeds or sizes" {
  shape = each(other_shapes)
  expect Sketch(our_shape).distance(Sketch(shape)) fails Mismatch { ours, theirs }
    and ours == our_shape
    and theirs == shape
}

test "sketches with different seeds or sizes aren't merged" {
  var sketch = Sketch(our_shape), other = Sketch(each(other_shapes))
  other.insert("a")
  expect sketch.merge(other) fails Mismatch { .. }
  expect sketch == Sketch(our_shape)
}
