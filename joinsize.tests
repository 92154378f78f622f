import ./tests/helpers { most, sketch_of }

// It's small, so that keys often share a bucket.
fn tiny(seed: u64) -> Sketch { Sketch(Shape { seed, rows: 4, buckets: 3 }) }

test "a key moves one counter in each row, up or down by its count" (seed: u64, key: Text) {
  var sketch = tiny(seed)
  sketch.insert(key, 5)
  expect sketch.total == 5
  for row in 0..4 {
    expect sketch.counters(row).map(n => n.abs()).sorted() == [0, 0, 5]
  }
}

test "deleting in any order restores every counter" (seed: u64, keys: List<(Text, Int, u32)>) {
  var sketch = tiny(seed)
  sketch.insert("already there", 3)
  before = copy sketch
  for (text, number, count) in keys {
    sketch.insert(text, count)
    sketch.insert_int(number, count)
  }

  for (text, _, count) in keys { sketch.delete(text, count) }
  for (_, number, count) in reverse keys { sketch.delete_int(number, count) }
  expect sketch == before
}

test "a call with no count inserts or deletes one copy" (text: Text, number: Int) {
  var counted = tiny(1), plain = tiny(1)
  counted.insert(text, count: 1)
  counted.insert_int(number, count: 1)
  plain.insert(text)
  plain.insert_int(number)
  expect plain == counted
  plain.delete(text)
  plain.delete_int(number)
  expect plain == tiny(1)
}

test "a key can be deleted before it's inserted" {
  var sketch = tiny(1)
  sketch.delete("late")
  expect sketch.total == -1
  sketch.insert("late")
  expect sketch == tiny(1)
}

test "the total can reach its limit but not pass it" {
  var sketch = Sketch(Shape { seed: 1 })
  sketch.insert("a", most)
  before = copy sketch
  expect sketch.insert("b") fails Overflow {}
  expect sketch == before
  sketch.delete("a", most)
  expect sketch == Sketch(Shape { seed: 1 })
}

// The proofs stop short of this, since they count a deletion against the room as well. Each step
// takes a share of what it could, and 255 takes it all.
test "while no frequency is negative, only an insertion past the total's limit is refused" (
  seed: u64,
  steps: List<(u8, u8, Bool)>,
) {
  var sketch = tiny(seed), frequencies = [0; 8]
  for (choice, share, is_deletion) in steps {
    key = choice % 8
    available = if is_deletion { frequencies[key] } else { most - frequencies.sum() }
    count = Int(i128(available) * share / 255)
    if is_deletion { sketch.delete_int(key, count) } else { sketch.insert_int(key, count) }
    frequencies[key] += if is_deletion { -count } else { count }
  }

  sketch.insert("the rest", most - frequencies.sum())
  expect sketch.insert("one more") fails Overflow {}
  for key, count in frequencies { sketch.delete_int(key, count) }
  sketch.delete("the rest", most - frequencies.sum())
  expect sketch == tiny(seed)
}

test "with negative frequencies, a deletion can be refused until there's room for it" {
  var sketch = sketch_of([])
  sketch.insert("a", 5)
  sketch.delete("b", most)
  sketch.delete("c", 5)
  expect sketch.delete("a", 5) fails Overflow {}
  sketch.insert("c", 5)
  sketch.delete("a", 5)
  sketch.insert("b", most)
  expect sketch == sketch_of([])
}

// Over the seeds, each row gets to be the first that overflows.
test "an overflow in any row leaves all the rows as they were" {
  var first_full_rows = Set<Int>()
  for seed in 0..200 {
    var sketch = tiny(u64(seed)), probe = tiny(u64(seed))
    sketch.delete("a", most)
    probe.insert("b", 2)
    full_row = List.filled_by(4, row => row).find_where(row => {
      sums = List.filled_by(3, at => i128(sketch.counters(row)[at]) + probe.counters(row)[at])
      sums.any(sum => Int.of(sum) is none)
    })

    before = copy sketch
    if full_row is some(row) {
      first_full_rows.add(row)
      expect sketch.insert("b", 2) fails Overflow {}
      expect sketch == before
    } else {
      expect sketch.insert("b", 2) succeeds
    }
  }

  expect first_full_rows.size == 4
}

test "a few keys give exact sizes" {
  left = sketch_of([("a", 3), ("b", 4), ("c", 1)])
  right = sketch_of([("a", 10), ("b", 5), ("d", 2)])
  expect left.join_size(right) is :about(Interval { value, .. }) and value == 50.0
  expect right.join_size(left) == left.join_size(right)
  expect left.self_join_size() is :about(pairs) and pairs.value == 26.0
}

// These margins were worked out by hand, from the bound in margins.stet.
test "the margins are the ones that the bound gives" {
  var left = Sketch(Shape { seed: 1, rows: 1, buckets: 15_000 }), right = copy left
  left.insert("a", 20)
  right.insert("a", 30)

  // The error is sqrt(2 / (15,000 * 0.01 / 3)) = 0.2, and 600 * 0.2 / 0.8 = 150.
  expect left.join_size(right).interval().margin.is_near(150.0, 1e-9)

  // The error is sqrt(2 / (15,000 / 75)) = 0.1, and 400 * 0.1 / 0.9 = 44.4.
  expect left.self_join_size(1.0 - 1.0 / 75.0).interval().margin.is_near(400.0 / 9.0, 1e-9)
}

test "a small join of large streams is indistinguishable from zero" {
  left = sketch_of([("a", 1000), ("shared", 2)])
  right = sketch_of([("b", 1000), ("shared", 3)])
  expect left.join_size(right) is :indistinguishable_from_zero(pairs) and pairs.has(6.0)
}

test "an empty stream joins with nothing" {
  nothing = Estimate.indistinguishable_from_zero(Interval { value: 0.0, margin: 0.0 })
  expect sketch_of([]).join_size(sketch_of([("a", 9)])) == nothing
  expect sketch_of([]).self_join_size() == nothing
}

test "negative frequencies can give a negative join" {
  estimate = sketch_of([("a", -30)]).join_size(sketch_of([("a", 30)]))
  expect estimate is :about(pairs) and pairs.value == -900.0
}

test "a sketch that's too small vouches for nothing" {
  var sketch = tiny(1)
  sketch.insert("a", 100)
  expect sketch.self_join_size() is :indistinguishable_from_zero(pairs) and pairs.has(1e30)
}

test "the largest counters can be multiplied" {
  sketch = sketch_of([("a", most), ("b", -most), ("c", most)])
  expect sketch.join_size(sketch) is :about(pairs) and pairs.value == 3.0 * F64(most).powi(2)
}

const our_shape = Shape { seed: 1, rows: 4, buckets: 6 }

// The last has as many counters as ours, laid out another way.
const other_shapes = [
  Shape { ..our_shape, seed: 2 },
  Shape { ..our_shape, rows: 5 },
  Shape { ..our_shape, buckets: 7 },
  Shape { ..our_shape, rows: 6, buckets: 4 },
]

test "sketches with different seeds or sizes aren't compared" {
  shape = each(other_shapes)
  expect Sketch(our_shape).join_size(Sketch(shape)) fails Mismatch { ours, theirs }
    and ours == our_shape
    and theirs == shape
}

test "a distance isn't measured between sketches with different seeds or sizes" {
  shape = each(other_shapes)
  expect Sketch(our_shape).distance(Sketch(shape)) fails Mismatch { ours, theirs }
    and ours == our_shape
    and theirs == shape
}

test "a mismatch says what differs" {
  expect "{Mismatch { ours: our_shape, theirs: other_shapes[0] }}"
    == "the sketches don't match: one has seed 1 and 4 x 6 counters, and the other seed 2 and 4 x 6 counters"
}

test "skew runs from 1 to the total" {
  expect sketch_of([("a", 1), ("b", 1), ("c", 1)]).skew()?.interval().value == 1.0
  expect sketch_of([("a", 3), ("b", 1)]).skew()?.interval().value == 2.5
  expect sketch_of([("a", 4)]).skew()?.interval().value == 4.0
  expect sketch_of([]).skew() is none and sketch_of([("a", -1)]).skew() is none
}

test "distance is Euclidean" {
  left = sketch_of([("a", 10), ("b", 4), ("same", 1000)])
  right = sketch_of([("a", 7), ("same", 1000)])
  expect left.distance(right) is :about(distance) and distance.value == 5.0
  expect right.distance(left) == left.distance(right)
  expect left.distance(left) is :indistinguishable_from_zero(distance) and distance.high() == 0.0
}

test "the margins of distance and skew follow from the self-join's" {
  empty = Sketch(Shape { seed: 1, rows: 1, buckets: 800 })
  var sketch = copy empty
  sketch.insert("a", 30)

  // The error is sqrt(2 / (800 * 0.25)) = 0.1, so a self-join of 900 may really be 1,000.
  expect sketch.distance(empty, 0.75).interval().high().is_near(1000.0.sqrt(), 1e-9)
  expect sketch.skew(0.75) is some(skew) and skew.interval().high().is_near(1000.0 / 30.0, 1e-9)
}

test "distance is right for the largest counters" {
  huge = sketch_of([("a", most)])
  expect huge.distance(sketch_of([("a", most - 1)])).interval().value == 1.0
  expect huge.distance(sketch_of([("a", -most)])).interval().value == 2.0 * F64(most)
}

// With one key that occurs once, both self-join sizes are 1.
fn margin_fraction(shape: Shape, confidence: Confidence) -> F64 {
  var sketch = Sketch(shape)
  sketch.insert("a")
  sketch.join_size(sketch, confidence).interval().margin
}

test "a shape that's chosen for a margin gives it, with no bucket to spare" {
  (fraction, confidence, rows) = (each(0.03, 0.3, 1.0), each(0.5, 0.99, 0.9999), each(4, 9))
  shape = Shape.for_margin(7, fraction, confidence, rows) else panic("the margin is within reach")
  expect shape.seed == 7 and shape.rows == rows
  expect margin_fraction(shape, confidence) <= fraction
  expect margin_fraction(Shape { ..shape, buckets: shape.buckets - 1 }, confidence) > fraction
}

// A program that works out its shape on each run couldn't compare with its saved sketches if these
// changed. The numbers were checked in exact fractions.
test "the same request always gives the same shape" {
  expect Shape { seed: 7 } == Shape { seed: 7, rows: 9, buckets: 4096 }
  expect Shape.for_margin(7, 0.1) == Shape { seed: 7, rows: 9, buckets: 1814 }
  expect Shape.for_margin(7, 0.02)?.buckets == 38_991
  expect Shape.for_margin(7, 0.001)?.buckets == 15_020_470
  expect Shape.for_margin(7, 0.05, 0.9, rows: 4)?.buckets == 11_216
}

// In exact arithmetic, 432 and 3,528 buckets give these very margins.
test "where a margin is met exactly, rounding decides the last bucket" {
  expect Shape.for_margin(7, 0.2, 0.5, rows: 1)?.buckets == 432
  expect Shape.for_margin(7, 0.05, 0.25, rows: 1)?.buckets == 3529
}

test "with the default rows and confidence, a join needs 15 buckets" {
  expect margin_fraction(Shape { seed: 1, buckets: 14 }, default_confidence) == F64.infinity()
  expect margin_fraction(Shape { seed: 1, buckets: 15 }, default_confidence).is_finite()
}

test "no shape gives a margin that's too fine" {
  expect Shape.for_margin(7, each(0.000_059, 1e-5, 1e-300)) is none
}

test "a margin that takes nearly all of the 2^32 buckets still has a shape" {
  expect Shape.for_margin(7, 0.000_059_1) is some(shape) and shape.buckets > 4_290_000_000
}

// Callers rely on these to refuse a number from outside, such as a confidence of 99 for 99%.
test "a number that's out of range is refused, and the ends of each range aren't" {
  nan = 0.0 / 0.0
  expect [-1.0, 0.0, 1.0, 99.0, nan].all(level => Confidence.of(level) is none)
  expect [1e-300, 1.0 - F64.epsilon() / 2.0].all(level => Confidence.of(level) is not none)
  expect [-0.1, 0.0, 1.0 + F64.epsilon(), nan].all(fraction => Fraction.of(fraction) is none)
  expect [1e-300, 1.0].all(fraction => Fraction.of(fraction) is not none)
  expect [-1, 0, (1 << 32) + 1].all(size => Dimension.of(size) is none)
  expect [1, 1 << 32].all(size => Dimension.of(size) is not none)
  expect Count.of(-1) is none and [0, most].all(count => Count.of(count) is not none)
}

test "merging the parts gives the sketch of the whole" (seed: u64, keys: List<(Text, u32, Bool)>) {
  var whole = tiny(seed), parts = [tiny(seed), tiny(seed)]
  for (key, count, is_second) in keys {
    whole.insert(key, count)
    parts[Int(is_second)].insert(key, count)
  }

  var merged = copy parts[0]
  merged.merge(parts[1])
  expect merged == whole
}

test "sketches with different seeds or sizes aren't merged" {
  var sketch = Sketch(our_shape), other = Sketch(each(other_shapes))
  other.insert("a")
  expect sketch.merge(other) fails Mismatch { .. }
  expect sketch == Sketch(our_shape)
}

test "a merge that would overflow a counter or the total changes nothing" {
  var sketch = sketch_of(each([("a", most), ("b", -most)], [("b", most), ("c", 0)]))
  before = copy sketch
  expect sketch.merge(sketch_of([("a", 2), ("d", 5)])) fails Overflow {}
  expect sketch == before
}

test "more confidence widens the margin, up to the ends of its range" {
  sketch = sketch_of([("a", 5)])
  levels: List<Confidence> = [1e-300, 0.5, 0.99, 1.0 - F64.epsilon() / 2.0]
  joins = levels.map(level => sketch.join_size(sketch, level).interval().margin)
  self_joins = levels.map(level => sketch.self_join_size(level).interval().margin)
  for widths in [joins, self_joins] { expect 0.0 < widths[0] < widths[1] < widths[2] < widths[3] }
}

test "an overflow says what happened" {
  expect "{Overflow {}}" == "the change would overflow a counter of the sketch"
}
