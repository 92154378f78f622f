// Compares every estimate with a slow, plain model, which takes the median of the rows' sums. It
// shares no code with the package, and reads nothing from a sketch but its shape, total and
// counters.

import joinsize { Confidence, Estimate, Shape, Sketch }
import random
import ./helpers { sketch_with_counters }

// Rows of random counters disagree with each other, so only the true median gives the right answer.
// They're small enough for the sums to be exact.
fn random_sketch(edit rng: random.Rng, shape: Shape) -> Sketch {
  counters = List.filled_by(shape.rows, _ => {
    limit = 1 + rng.below(100_000)
    List.filled_by(shape.buckets, _ => rng.below(2 * limit + 1) - limit)
  })

  sketch_with_counters(counters, total: 1 + rng.below(1000), seed: shape.seed)
}

fn median_of_rows(left: Sketch, right: Sketch, term: fn(Int, Int) -> Int) -> F64 {
  var sums = List.filled(left.shape.rows, 0)
  for row in 0..left.shape.rows {
    for bucket, counter in left.counters(row) {
      sums[row] += term(counter, right.counters(row)[bucket])
    }
  }

  // Drop the lowest and the highest until one or two are left.
  sums.sort()
  while sums.size > 2 { sums = sums[1..sums.size - 1] }
  F64(sums.sum()) / F64(sums.size)
}

// The chance that at least half of the rows miss, worked out a row at a time.
fn chance_that_half_miss(rows: Int, miss_chance: F64) -> F64 {
  var chance_of = List.filled(rows + 1, 0.0)  // The index is the number of misses.
  chance_of[0] = 1.0
  for row in 1..=rows {
    for misses in reverse 0..=row {
      one_fewer = if misses > 0 { chance_of[misses - 1] } else { 0.0 }
      chance_of[misses] = chance_of[misses] * (1.0 - miss_chance) + one_fewer * miss_chance
    }
  }

  chance_of[rows.ceil_div(2)..].sum()
}

// The package starts from a risk and finds a margin. This goes the other way, to the risk of being
// off by more than `margin`, when the true scale may be as large as `scale + margin`.
fn risk_of(shape: Shape, margin: F64, scale: F64) -> F64 {
  error = if margin.is_finite() { margin / (scale + margin) } else { 1.0 }
  chance_that_half_miss(shape.rows, min(1.0, 2.0 / (F64(shape.buckets) * error * error)))
}

// A margin takes all the risk that it's allowed, and is only infinite if no other would do.
fn has_risk(shape: Shape, margin: F64, scale: F64, allowed: F64) -> Bool {
  share = risk_of(shape, margin, scale) / allowed
  if margin.is_finite() { share.is_near(1.0, 1e-6) } else { margin > 0.0 and share > 1.0 - 1e-6 }
}

fn check_estimates(ours: Sketch, theirs: Sketch, confidence: Confidence) {
  (shape, risk) = (ours.shape, 1.0 - confidence)
  our_size = median_of_rows(ours, ours, (a, b) => a * b)
  their_size = median_of_rows(theirs, theirs, (a, b) => a * b)

  join = ours.join_size(theirs, confidence).interval()
  expect join.value == median_of_rows(ours, theirs, (a, b) => a * b)
  expect has_risk(shape, join.margin, (our_size * their_size).sqrt(), risk / 3.0)

  self_join = ours.self_join_size(confidence).interval()
  expect self_join.value == our_size
  expect has_risk(shape, self_join.margin, our_size, risk)

  skew = ours.skew(confidence)?.interval() else panic("the total is positive")
  expect skew.value == our_size / F64(ours.total)
  expect has_risk(shape, skew.margin * F64(ours.total), our_size, risk)

  square = median_of_rows(ours, theirs, (a, b) => (a - b) * (a - b))
  distance = ours.distance(theirs, confidence).interval()
  expect distance.value == square.sqrt()
  expect has_risk(shape, distance.high() * distance.high() - square, square, risk)

  // A sketch of one copy of a key holds the key's sign in its bucket, and zero elsewhere.
  var text = Sketch(shape), number = Sketch(shape)
  text.insert("42")
  number.insert_int(42)
  frequencies = [ours.frequency("42", confidence), ours.frequency_int(42, confidence)]
  for at, one_copy in [text, number] {
    frequency = frequencies[at].interval()
    expect frequency.value == median_of_rows(ours, one_copy, (a, b) => a * b)
    expect has_risk(shape, frequency.margin, our_size.sqrt(), risk / 3.0)
    expect frequency.margin <= ours.join_size(one_copy, confidence).interval().margin
  }
}

test "each estimate is the median of all the rows, with the margin that its confidence calls for" {
  (rows, buckets) = (each(1, 2, 3, 4, 9, 10, 33, 130), each(3, 15, 100, 1001))
  shape = Shape { seed: 1, rows, buckets }
  var rng = random.new(u64(rows * buckets))
  (ours, theirs) = (random_sketch(edit rng, shape), random_sketch(edit rng, shape))
  levels: List<Confidence> = [0.1, 0.9, 0.99, 0.999_999]
  for confidence in levels { check_estimates(ours, theirs, confidence) }
}

test "every bucket of a long row counts" {
  shape = Shape { seed: 1, rows: 3, buckets: 70_001 }
  var rng = random.new(1)
  check_estimates(random_sketch(edit rng, shape), random_sketch(edit rng, shape), 0.99)
}

test "the confidence is 99% unless the caller asks otherwise" {
  var rng = random.new(1)
  shape = Shape { seed: 1 }
  (ours, theirs) = (random_sketch(edit rng, shape), random_sketch(edit rng, shape))
  expect ours.join_size(theirs) == ours.join_size(theirs, 0.99)
  expect ours.self_join_size() == ours.self_join_size(0.99)
  expect ours.skew() == ours.skew(0.99)
  expect ours.distance(theirs) == ours.distance(theirs, 0.99)
  expect ours.frequency("a") == ours.frequency("a", 0.99)
  expect ours.frequency_int(7) == ours.frequency_int(7, 0.99)
  expect Shape.for_margin(1, 0.02) == Shape.for_margin(1, 0.02, 0.99, rows: 9)
}

// A NaN would be labeled as indistinguishable from zero, whatever the counters held.
test "any counters give numbers, and a label that says whether zero is in reach" (
  ours: [[Int; 20]; 2],
  theirs: [[Int; 20]; 2],
  total: Int,
  confidence: Confidence,
) {
  left = sketch_with_counters(ours.map(row => copy row[..]), total, seed: 1)
  right = sketch_with_counters(theirs.map(row => copy row[..]), seed: 1)
  var all: List<Estimate> = [
    left.join_size(right, confidence),
    left.self_join_size(confidence),
    left.distance(right, confidence),
    left.frequency_int(total, confidence),
  ]
  if left.skew(confidence) is some(skew) { all.push(skew) }
  for estimate in all {
    interval = estimate.interval()
    expect interval.value.is_finite() and interval.margin >= 0.0
    expect (estimate is :indistinguishable_from_zero(_)) == interval.has(0.0)
  }
}
