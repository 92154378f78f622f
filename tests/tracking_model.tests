// Compares tracking with a plain model, which keeps every key's frequency. It only asks the package
// where one copy of a key goes in a sketch that tracks nothing.

import joinsize { AnyKey, CannotShrink, Overflow, Shape, Sketch, TrackingMismatch }
import ./helpers { saved_and_loaded }

// With so few keys and buckets, steps often meet. They're in the order that they'd be listed.
type Name = seven | eight | seven_as_text
type Step = insert(Name, Amount) | delete(Name, Amount) | track(Name, Int?) | release(Name)
type Amount = Int where it >= 0

const keys: List<AnyKey> = [:number(7), :number(8), :bytes(['7'])]

// `counts` has none for a key that isn't tracked.
data Model { frequencies: [i128; 3] = [0; 3], counts: [i128?; 3] = [none; 3] }

fn take_step(edit sketch: Sketch, step: Step) fails Overflow {
  match step {
    :insert(:seven_as_text, count) => sketch.insert("7", count)
    :delete(:seven_as_text, count) => sketch.delete("7", count)
    :track(:seven_as_text, none) => sketch.track("7")
    :track(:seven_as_text, some(frequency)) => sketch.track("7", frequency)
    :release(:seven_as_text) => sketch.release("7")
    :insert(name, count) => sketch.insert_int(7 + Int(name), count)
    :delete(name, count) => sketch.delete_int(7 + Int(name), count)
    :track(name, none) => sketch.track_int(7 + Int(name))
    :track(name, some(frequency)) => sketch.track_int(7 + Int(name), frequency)
    :release(name) => sketch.release_int(7 + Int(name))
  }
}

fn Model.after(take self, step: Step) -> Model {
  match step {
    :insert(name, count) => @add(Int(name), count)
    :delete(name, count) => @add(Int(name), -count)
    :track(name, none) => if @counts[Int(name)] is none { @counts[Int(name)] = 0 }
    :track(name, some(frequency)) => @counts[Int(name)] = i128(frequency)
    :release(name) => @counts[Int(name)] = none
  }

  self
}

fn Model.add(edit self, at: Int, change: i128) {
  @frequencies[at] += change
  if @counts[at] is some(count) { @counts[at] = count + change }
}

// The counters hold whatever part of a key's frequency isn't in its count.
fn Model.counters(self, shape: Shape) -> List<i128> {
  var sums = List.filled(shape.rows * shape.buckets, i128(0))
  for name in Name.all {
    var one_copy = Sketch(shape)
    take_step(edit one_copy, :insert(name, 1))
    copies = @frequencies[Int(name)] - (@counts[Int(name)] else 0)
    for at, sign in all_counters(one_copy) { sums[at] += sign * copies }
  }

  sums
}

fn all_counters(sketch: Sketch) -> List<i128> {
  List
    .filled_by(sketch.shape.rows, row => sketch.counters(row).map(n => i128(n)))
    .flat_map(row => row)
}

fn Model.tracked_counts(self) -> List<i128> { @counts.filter_map(count => count) }

fn Model.fits(self, shape: Shape) -> Bool {
  (@counters(shape) + @tracked_counts() + [@frequencies.sum()]).all(n => Int.of(n) is not none)
}

fn expect_agreement(sketch: Sketch, model: Model) {
  expect sketch.total == model.frequencies.sum()
  expect all_counters(sketch) == model.counters(sketch.shape)
  expect sketch.tracked_keys().map(each => i128(each.count)) == model.tracked_counts()
  tracked_names = Name.all.filter(name => model.counts[Int(name)] is not none)
  expect sketch.tracked_keys().map(each => each.key) == tracked_names.map(name => keys[Int(name)])
}

// A step has to be refused, and change nothing, exactly when the model's numbers wouldn't fit.
fn take_steps(shape: Shape, steps: [Step]) -> (Sketch, Model) {
  var sketch = Sketch(shape), model = Model {}
  for step in steps {
    if model.after(step).fits(shape) {
      take_step(edit sketch, step)
      model = model.after(step)
    } else {
      expect take_step(edit sketch, step) fails Overflow {}
    }

    expect_agreement(sketch, model)
  }

  (sketch, model)
}

test "any steps agree with the model, and then save and load" (seed: u64, steps: List<Step>) {
  (sketch, _) = take_steps(Shape { seed, rows: 3, buckets: 2 }, steps)
  expect saved_and_loaded(sketch) == sketch
}

test "a merge agrees with the model" (
  seed: u64,
  ours: List<Step>,
  theirs: List<Step>,
  alike: Bool,
) {
  shape = Shape { seed, rows: 3, buckets: 2 }
  last_steps: List<Step> = if alike {
    [:track(:seven, 1), :release(:eight), :track(:seven_as_text, 0)]
  } else {
    []
  }

  (first, our_model) = take_steps(shape, ours + last_steps)
  (second, their_model) = take_steps(shape, theirs + last_steps)
  var merged = copy first, sum = copy our_model, is_alike = true
  for at in 0..3 {
    sum.frequencies[at] += their_model.frequencies[at]
    match (our_model.counts[at], their_model.counts[at]) {
      (some(our_count), some(their_count)) => sum.counts[at] = our_count + their_count
      (none, none) => {}
      else => is_alike = false
    }
  }

  if is_alike and sum.fits(shape) {
    merged.merge(second)
    expect_agreement(merged, sum)
    return
  }

  if is_alike {
    expect merged.merge(second) fails Overflow {}
  } else {
    expect merged.merge(second) fails TrackingMismatch { .. }
  }

  expect merged == first
}

// The model never adds up buckets. It puts each key where a new sketch of the smaller size would.
test "a shrunk sketch agrees with the model, and is refused only if it wouldn't fit" (
  seed: u64,
  steps: List<Step>,
) {
  shape = Shape { seed, rows: 3, buckets: 6 }
  (sketch, model) = take_steps(shape, steps)
  for rows in 1..=3 {
    for buckets in [1, 2, 3, 6] {
      smaller = Shape { seed, rows, buckets }
      if model.fits(smaller) {
        expect sketch.shrunk_to(rows, buckets).shape == smaller
        expect_agreement(sketch.shrunk_to(rows, buckets), model)
      } else {
        expect sketch.shrunk_to(rows, buckets) fails CannotShrink {
          ours,
          wanted,
          reason: :overflow,
        }
          and ours == shape
          and wanted == smaller
      }
    }
  }
}

// These are small enough that nothing is refused or rounded.
fn with_small_counts(steps: [Step]) -> List<Step> {
  steps.map(step => match step {
    :insert(name, count) => Step.insert(name, count % 1000)
    :delete(name, count) => :delete(name, count % 1000)
    :track(name, frequency) => :track(name, frequency.map(count => count % 1000))
    :release(name) => :release(name)
  })
}

test "releasing every key leaves the sketch that never tracked" (seed: u64, any_steps: List<Step>) {
  (shape, steps) = (Shape { seed, rows: 3, buckets: 2 }, with_small_counts(any_steps))
  releases = Name.all.map(name => Step.release(name))
  plain_steps = steps.filter(step => step is :insert(_, _) | :delete(_, _))
  expect take_steps(shape, steps + releases).0 == take_steps(shape, plain_steps).0
}

test "releasing every key after a merge leaves the sketch that never tracked" (
  seed: u64,
  first: List<Step>,
  second: List<Step>,
) {
  shape = Shape { seed, rows: 3, buckets: 2 }
  (ours, theirs) = (with_small_counts(first), with_small_counts(second))
  tracks = Name.all.map(name => Step.track(name, ours.size - Int(name)))
  var merged = take_steps(shape, ours + tracks).0
  merged.merge(take_steps(shape, theirs + tracks).0)
  for name in Name.all { take_step(edit merged, :release(name)) }
  plain_steps = (ours + theirs).filter(step => step is :insert(_, _) | :delete(_, _))
  expect merged == take_steps(shape, plain_steps).0
}

test "shrinking between any steps gives the sketch that was small from the start" (
  seed: u64,
  first: List<Step>,
  second: List<Step>,
) {
  (before, after) = (with_small_counts(first), with_small_counts(second))
  large = take_steps(Shape { seed, rows: 5, buckets: 60 }, before).0
  var sketch = large.shrunk_to(4, 15)
  for step in after { take_step(edit sketch, step) }
  expect sketch.shrunk_to(2, 5) == take_steps(Shape { seed, rows: 2, buckets: 5 }, before + after).0
}

// A sketch that tracks nothing, and holds all but the counts of the keys that both models track.
fn Model.rest_beside(self, other: Model, shape: Shape) -> Sketch {
  var sketch = Sketch(shape)
  for at, name in Name.all {
    exact = if other.counts[at] is none { i128(0) } else { @counts[at] else 0 }
    copies = Int(@frequencies[at] - exact)
    take_step(edit sketch, if copies >= 0 { :insert(name, copies) } else { :delete(name, -copies) })
  }

  sketch
}

fn exact_part(ours: Model, theirs: Model, term: fn(i128, i128) -> i128) -> F64 {
  F64([0, 1, 2].filter_map(at => term(try ours.counts[at], try theirs.counts[at])).sum())
}

// tests/model.tests checks the estimates of sketches that track nothing.
test "each estimate is an exact part plus the estimate of the rest" (
  seed: u64,
  our_steps: List<Step>,
  their_steps: List<Step>,
) {
  shape = Shape { seed, rows: 4, buckets: 10 }
  (ours, our_model) = take_steps(shape, with_small_counts(our_steps))
  (theirs, their_model) = take_steps(shape, with_small_counts(their_steps))
  our_rest = our_model.rest_beside(their_model, shape)
  their_rest = their_model.rest_beside(our_model, shape)

  (join, rest_join) = (ours.join_size(theirs, 0.1), our_rest.join_size(their_rest, 0.1))
  expect join.interval().value
    == rest_join.interval().value + exact_part(our_model, their_model, (a, b) => a * b)
  expect join.interval().margin == rest_join.interval().margin < F64.infinity()

  distance = ours.distance(theirs, 0.1).interval()
  rest_distance = our_rest.distance(their_rest, 0.1).interval()
  squares = exact_part(our_model, their_model, (a, b) => (a - b) * (a - b))
  expect distance.value.is_near((squares + rest_distance.value.powi(2)).sqrt(), 1e-9)
  expect distance.high().is_near((squares + rest_distance.high().powi(2)).sqrt(), 1e-9)

  untracked = our_model.rest_beside(our_model, shape)
  (size, rest_size) =
    (ours.self_join_size(0.1).interval(), untracked.self_join_size(0.1).interval())
  expect size.value == rest_size.value + exact_part(our_model, our_model, (a, b) => a * b)
  expect size.margin == rest_size.margin

  if our_model.counts[0] is some(count) {
    expect "{ours.frequency_int(7, 0.1).interval()}" == "{count} ± 0"
  } else {
    expect ours.frequency_int(7, 0.1) == untracked.frequency_int(7, 0.1)
  }
}
