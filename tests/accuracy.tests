// Compares the estimates with exact answers, which come from counting every key in a Map.

import joinsize { Confidence, Estimate, Shape, Sketch }
import ./helpers { sketch_of, sketch_of_ints }

type Frequencies = Map<Int, Int>
type Stream = unique_keys | other_keys | strided | zipf | two_heavy_keys | mixed_signs

fn frequencies(stream: Stream) -> Frequencies {
  Map.of_pairs(List.filled_by(300, i => match stream {
    :unique_keys => (i, 1)
    :other_keys => (-1 - i, 2)
    :strided => (i << 32, 1)
    :zipf => (i, 3000 / (i + 1))
    :two_heavy_keys => (i, if i < 2 { 1_000_000 } else { 1 })
    :mixed_signs => (i, i % 11 - 7)
  }))
}

fn exact_join(left: Frequencies, right: Frequencies) -> F64 {
  var pairs = 0
  for key, count in left { pairs += count * (right.get(key) else 0) }
  F64(pairs)
}

fn exact_distance(left: Frequencies, right: Frequencies) -> F64 {
  var differences = copy left
  for key, count in right { differences.get_or_insert(key, 0) -= count }
  F64(differences.values().sum(difference => difference * difference)).sqrt()
}

// With `as_text`, each number stands for a key that's text.
fn sketch_from(counts: Frequencies, shape: Shape, as_text: Bool = false) -> Sketch {
  if as_text {
    return sketch_of(counts.map((key, count) => ("key {key}", count)), shape: shape)
  }

  sketch_of_ints(counts.map((key, count) => (key, count)), shape: shape)
}

fn is_miss(estimate: Estimate, truth: F64) -> Int { Int(not estimate.interval().has(truth)) }

test "a margin with 99% confidence misses at most one time in 100" {
  left = frequencies(each(Stream.all))
  right = frequencies(each(Stream.other_keys, :zipf))
  var join_misses = 0, self_join_misses = 0, distance_misses = 0
  for seed in 0..100 {
    shape = Shape { seed: u64(seed), rows: 5, buckets: 256 }
    as_text = seed % 2 == 0
    (ours, theirs) = (sketch_from(left, shape, as_text), sketch_from(right, shape, as_text))
    join = ours.join_size(theirs)
    expect join.interval().margin.is_finite()
    join_misses += is_miss(join, exact_join(left, right))
    self_join_misses += is_miss(ours.self_join_size(), exact_join(left, left))
    distance_misses += is_miss(ours.distance(theirs), exact_distance(left, right))
  }

  expect join_misses <= 1 and self_join_misses <= 1 and distance_misses <= 1
}

// The margins are cautious, so a weak hash could pass the test above. This one checks what they
// rest on. For n keys that each occur once in both streams, a row's variance is 2n(n - 1) /
// buckets.
test "one row is unbiased, and has the variance that the margins assume" {
  counts = frequencies(each(Stream.unique_keys, :strided))
  as_text = each(false, true)
  errors = List.filled_by(1000, seed => {
    sketch = sketch_from(counts, Shape { seed: u64(seed), rows: 1, buckets: 64 }, as_text)
    sketch.self_join_size().interval().value - 300.0
  })

  variance = 2.0 * 300.0 * 299.0 / 64.0
  expect (errors.sum() / 1000.0).abs() < 4.0 * (variance / 1000.0).sqrt()
  expect (errors.sum(error => error * error) / 1000.0 / variance).is_near(1.0, 0.25)
}

// In each row, the two heavy keys collide one time in 64, and that row is then off by 100%.
test "the median outvotes a row in which heavy keys collide" {
  counts = frequencies(:two_heavy_keys)
  count_wild = [1, 7].map(rows => List.filled_by(400, seed => seed).count(seed => {
    sketch = sketch_from(counts, Shape { seed: u64(seed), rows, buckets: 64 })
    not (sketch.self_join_size().interval().value / exact_join(counts, counts)).is_near(1.0, 0.01)
  }))

  expect count_wild[0] > 0 and count_wild[1] == 0
}

// Two equal keys are hard on the margins, since a row in which they collide is off by 100%. With
// one row some estimates do miss, which shows that the test can see a miss.
test "the margins hold at other confidences, for a stream that makes them miss" {
  (rows, risk) = each((1, 0.1), (2, 0.2), (3, 0.01))
  confidence = Confidence.of(1.0 - risk) else panic("the risk is between 0 and 1")
  var misses = [0; 4]
  for seed in 0..4000 {
    shape = Shape { seed: u64(seed), rows, buckets: 64 }
    var both = Sketch(shape), first = Sketch(shape), second = Sketch(shape)
    first.insert("a", 10)
    second.insert("b", 10)
    both.merge(first)
    both.merge(second)
    join = both.join_size(both, confidence)
    expect join.interval().margin.is_finite()
    misses[0] += is_miss(join, 200.0)
    misses[1] += is_miss(both.self_join_size(confidence), 200.0)
    misses[2] += is_miss(both.skew(confidence) else panic("the total is 20"), 10.0)
    misses[3] += is_miss(first.distance(second, confidence), 200.0.sqrt())
  }

  expect rows > 1 or misses.all(count => count > 0)
  expect misses.all(count => F64(count) <= 4000.0 * risk)
}

test "long keys that differ only at one place don't join" {
  padding = "x".repeat(2000)
  (start, end) = each((padding, ""), ("", padding), (padding, padding))
  var left = Sketch(Shape { seed: 1 }), right = copy left
  for number in 0..300 {
    left.insert("{start}{number}{end}")
    right.insert("{start}{number + 200}{end}")
  }

  expect left.join_size(right) is :about(pairs) and pairs.has(100.0)
  expect left.self_join_size() is :about(own_pairs) and own_pairs.has(300.0)
}

test "a number doesn't join with its digits or its bytes" {
  var numbers = Sketch(Shape { seed: 1 }), spelled = copy numbers
  for number in 0..1000 {
    numbers.insert_int(number)
    spelled.insert("{number}")
    spelled.insert(u64(number).le_bytes())
    spelled.insert(u64(number).be_bytes())
  }

  expect numbers.join_size(spelled) is :indistinguishable_from_zero(_)
}

test "a frequency's margin holds, for a key that makes it miss" {
  (rows, risk) = each((1, 0.3), (3, 0.01))
  confidence = Confidence.of(1.0 - risk) else panic("the risk is between 0 and 1")
  var misses = 0
  for seed in 0..2000 {
    var sketch = Sketch(Shape { seed: u64(seed), rows, buckets: 256 })
    sketch.insert("a", 1000)
    sketch.insert("b", 10)
    misses += is_miss(sketch.frequency("b", confidence), 10.0)
  }

  expect rows > 1 or misses > 0
  expect F64(misses) <= 2000.0 * risk
}

// Tracks the keys that a second sketch finds. With `confirms` off, that's whatever its estimates
// pick.
fn track_hot_keys(
  edit sketch: Sketch,
  counts: Frequencies,
  finder_seed: u64,
  confidence: Confidence = 0.99,
  confirms: Bool = true,
) {
  var finder = sketch_from(counts, Shape { ..sketch.shape, seed: finder_seed })
  for _ in 0..3 {
    for hot in finder.hot_keys(counts.keys(), confidence) {
      if not confirms or F64(counts[hot.key]).abs() > hot.estimate.interval().margin {
        finder.track_int(hot.key, counts[hot.key])
        sketch.track_int(hot.key, counts[hot.key])
      }
    }
  }
}

test "the margins still hold after rounds of finding, counting and tracking" {
  (left, right) = (frequencies(each(Stream.zipf, :two_heavy_keys)), frequencies(:zipf))
  var misses = [0; 4]
  for seed in 0..100 {
    shape = Shape { seed: u64(seed), rows: 5, buckets: 512 }
    var ours = sketch_from(left, shape), theirs = sketch_from(right, shape)
    track_hot_keys(edit ours, left, finder_seed: u64(seed + 1))
    track_hot_keys(edit theirs, right, finder_seed: u64(seed + 1))
    expect ours.tracked_keys().size >= 2
    misses[0] += is_miss(ours.join_size(theirs), exact_join(left, right))
    misses[1] += is_miss(ours.self_join_size(), exact_join(left, left))
    misses[2] += is_miss(ours.distance(theirs), exact_distance(left, right))
    misses[3] += is_miss(ours.frequency_int(299), F64(left[299]))
  }

  expect misses.all(count => count <= 1)
}

test "the margins hold for a shrunk sketch whose hot keys were found while it was large" {
  (left, right) = (frequencies(each(Stream.zipf, :two_heavy_keys)), frequencies(:zipf))
  var misses = [0; 3]
  for seed in 0..100 {
    var large = sketch_from(left, Shape { seed: u64(seed), rows: 5, buckets: 1024 })
    track_hot_keys(edit large, left, finder_seed: u64(seed + 1))
    ours = large.shrunk_to(3, 256)
    var theirs = sketch_from(right, ours.shape)
    for each in ours.tracked_keys() {
      if each.key is :number(key) { theirs.track_int(key, right[key]) }
    }

    expect ours.tracked_keys().size >= 2 and ours.join_size(theirs).interval().margin.is_finite()
    misses[0] += is_miss(ours.join_size(theirs), exact_join(left, right))
    misses[1] += is_miss(ours.self_join_size(), exact_join(left, left))
    misses[2] += is_miss(ours.frequency_int(299), F64(left[299]))
  }

  expect misses.all(count => count <= 1)
}

// No key here is hot, so those that seem so have only collided. Tracking them under the same seed
// takes out the errors that raise the estimate, and leaves those that lower it.
test "tracking keys merely for their estimates breaks a margin, unless another seed found them" {
  counts = Map.of_pairs(List.filled_by(3500, key => (key, 10)))
  (seed, confirms) = (u64(each(1..=3)), each(false, true))
  finder_seed = each(seed, seed + 1)
  var sketch = sketch_from(counts, Shape { seed, rows: 1, buckets: 65_536 })
  track_hot_keys(edit sketch, counts, finder_seed, 0.9, confirms)
  expect sketch.self_join_size(0.9).interval().has(exact_join(counts, counts))
    == (confirms or finder_seed != seed)
}
