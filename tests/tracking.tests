// Tracking and releasing keys, up to the limits of 64 bits.

import joinsize { Overflow, Shape, Sketch, TrackedKey }
import ./helpers { counted, least, most, orders, saved_and_loaded, sketch_of, usual_shape }

test "a tracked key moves its count and the total, and no counter" {
  var sketch = orders(["guest"])
  expect sketch.total == 1030 and sketch.tracked_keys() == [counted("guest", 1000)]
  only_ann = sketch_of([("ann", 30)])
  for row in 0..9 { expect sketch.counters(row) == only_ann.counters(row) }
  sketch.delete("guest", 1000)
  expect sketch.total == 30 and sketch.tracked_keys() == [counted("guest", 0)]
}

test "a wrong starting count is undone by releasing the key, or by tracking it again" {
  var sketch = orders([])
  sketch.track("guest", 900)
  expect sketch.total == 1030
  sketch.insert("guest", 5)
  expect sketch.tracked_keys() == [counted("guest", 905)]

  var released = copy sketch
  released.release("guest")
  expect released == sketch_of([("guest", 1005), ("ann", 30)])

  var right = orders(["guest"])
  right.insert("guest", 5)
  sketch.track("guest", 1005)
  expect sketch == right
}

test "tracking a key again keeps its count, unless a frequency is given, even one of 0" {
  var saved = sketch_of([("ann", 30)]), theirs = sketch_of([("ann", 200), ("cy", 50)])
  saved.track("ann", 30)
  theirs.track("ann", 200)
  var ours = saved_and_loaded(saved)
  ours.track("ann")
  expect "{ours.join_size(theirs)}" == "6000 ± 0"
  expect ours == saved

  ours.track("ann", frequency: 0)
  expect ours.tracked_keys() == [counted("ann", 0)]
  expect "{ours.join_size(theirs)}" == "indistinguishable from zero (0 ± 97)"
}

test "with no frequency, a new key starts at 0, and a number keeps its count too" {
  var sketch = Sketch(usual_shape)
  sketch.track_int(7)
  expect sketch.tracked_keys() == [TrackedKey { key: :number(7), count: 0 }]
  sketch.delete_int(7, 5)
  sketch.track_int(7)
  seven = TrackedKey { key: :number(7), count: -5 }
  expect sketch.tracked_keys() == [seven]
  for row in 0..9 { expect sketch.counters(row).all(counter => counter == 0) }
  sketch.track("7")
  expect sketch.tracked_keys() == [seven, counted("7", 0)]
}

test "tracking a key late with no frequency leaves its earlier copies in the counters" {
  var sketch = sketch_of([("ann", 30)])
  sketch.track("ann")
  sketch.insert("ann", 5)
  expect "{sketch.frequency("ann")}" == "5 ± 0"
  expect "{sketch.self_join_size()}" == "925 ± 51"
  sketch.release("ann")
  expect "{sketch.frequency("ann")}" == "35.0 ± 2.3"
}

test "tracking a key again isn't refused, even if its count couldn't go into the counters" {
  var sketch = sketch_of([("a", most), ("b", -most)])
  sketch.track("a")
  sketch.insert("a", most)
  before = copy sketch
  expect sketch.track("a", 0) fails Overflow {}
  expect sketch.track("a") succeeds
  expect sketch == before
}

test "releasing a key that isn't tracked does nothing" {
  var sketch = orders(["guest"])
  sketch.release("ann")
  sketch.release_int(7)
  expect sketch == orders(["guest"])
}

test "a count that wouldn't fit is refused, and so is a release" {
  var sketch = Sketch(Shape { seed: 2027, rows: 1, buckets: 1 })
  sketch.track("a")
  sketch.insert("a", most)
  sketch.delete("b", 5)
  before = copy sketch
  expect sketch.insert("a") fails Overflow {}
  expect sketch.release("a") fails Overflow {}
  expect sketch == before
  sketch.insert("b", 5)
  expect sketch.release("a") succeeds
}

test "a tracked key can't take the total past its limit" {
  var sketch = sketch_of([("b", most)], ["a"])
  expect sketch.insert("a") fails Overflow {}
  expect sketch == sketch_of([("b", most)], ["a"])
}

test "a count can go from one end of its range to the other, if the counter has room" {
  var sketch = Sketch(Shape { seed: u64(each(0..8)), rows: 1 })
  sketch.insert("a")
  is_positive = sketch.counters(0).has(1)
  if is_positive { sketch.delete("a", 2) } else { sketch.delete("a") }
  before = copy sketch

  // These take the counter to one end of its range, and then to the other.
  sketch.track("a", most)
  sketch.track("a", least)
  expect sketch.counters(0).has(if is_positive { most } else { least })
  expect sketch.tracked_keys() == [counted("a", least)]
  sketch.release("a")
  expect sketch == before
}

test "tracking that would overflow a counter changes nothing" {
  var sketch = sketch_of([("a", most)], each([], ["b"]))
  before = copy sketch
  expect sketch.track("a", -2) fails Overflow {}
  expect sketch == before
}

// README.md warns of this seed, under which these two keys have the same fingerprint.
test "a key with the same hash doesn't move a tracked key's count" {
  var sketch = Sketch(Shape { seed: 2_691_343_689_449_507_777 })
  twin = 7 + (1 << 32)
  sketch.track_int(7)
  sketch.insert_int(twin, 100)
  sketch.release_int(twin)
  expect sketch.tracked_keys() == [TrackedKey { key: :number(7), count: 0 }]
  sketch.release_int(7)
  expect sketch.frequency_int(7).interval().value == 100.0
}
