// Tracking keys, on the cases that were asked for and at the limits of 64 bits.

import joinsize { Interval, Mismatch, Overflow, Shape, Sketch, TrackedKey, TrackingMismatch }
import ./helpers { least, most, saved_and_loaded, sketch_of, usual_shape }

fn orders(tracking: [Str]) -> Sketch { sketch_of([("guest", 1000), ("ann", 30)], tracking) }

fn visits(tracking: [Str]) -> Sketch {
  sketch_of([("guest", 2), ("ann", 200), ("cy", 50)], tracking)
}

fn counted(key: Str, count: Int) -> TrackedKey { TrackedKey { key: :bytes(key.bytes), count } }

test "a tracked key moves its count and the total, and no counter" {
  var sketch = orders(["guest"])
  expect sketch.total == 1030 and sketch.tracked_keys() == [counted("guest", 1000)]
  only_ann = sketch_of([("ann", 30)])
  for row in 0..9 { expect sketch.counters(row) == only_ann.counters(row) }
  sketch.delete("guest", 1000)
  expect sketch.total == 30 and sketch.tracked_keys() == [counted("guest", 0)]
}

test "a wrong starting count is undone by releasing the key, or by tracking it again" {
  var sketch = orders([])
  sketch.track("guest", 900)
  expect sketch.total == 1030
  sketch.insert("guest", 5)
  expect sketch.tracked_keys() == [counted("guest", 905)]

  var released = copy sketch
  released.release("guest")
  expect released == sketch_of([("guest", 1005), ("ann", 30)])

  var right = orders(["guest"])
  right.insert("guest", 5)
  sketch.track("guest", 1005)
  expect sketch == right
}

test "tracking a key again keeps its count, unless a frequency is given, even one of 0" {
  var saved = sketch_of([("ann", 30)]), theirs = sketch_of([("ann", 200), ("cy", 50)])
  saved.track("ann", 30)
  theirs.track("ann", 200)
  var ours = saved_and_loaded(saved)
  ours.track("ann")
  expect "{ours.join_size(theirs)}" == "6000 ± 0"
  expect ours == saved

  ours.track("ann", frequency: 0)
  expect ours.tracked_keys() == [counted("ann", 0)]
  expect "{ours.join_size(theirs)}" == "indistinguishable from zero (0 ± 97)"
}

test "with no frequency, a new key starts at 0, and a number keeps its count too" {
  var sketch = Sketch(usual_shape)
  sketch.track_int(7)
  expect sketch.tracked_keys() == [TrackedKey { key: :number(7), count: 0 }]
  sketch.delete_int(7, 5)
  sketch.track_int(7)
  seven = TrackedKey { key: :number(7), count: -5 }
  expect sketch.tracked_keys() == [seven]
  for row in 0..9 { expect sketch.counters(row).all(counter => counter == 0) }
  sketch.track("7")
  expect sketch.tracked_keys() == [seven, counted("7", 0)]
}

test "tracking a key again isn't refused, even if its count couldn't go into the counters" {
  var sketch = sketch_of([("a", most), ("b", -most)])
  sketch.track("a")
  sketch.insert("a", most)
  before = copy sketch
  expect sketch.track("a", 0) fails Overflow {}
  expect sketch.track("a") succeeds
  expect sketch == before
}

test "releasing a key that isn't tracked does nothing" {
  var sketch = orders(["guest"])
  sketch.release("ann")
  sketch.release_int(7)
  expect sketch == orders(["guest"])
}

test "a count that wouldn't fit is refused, and so is a release" {
  var sketch = Sketch(Shape { seed: 2027, rows: 1, buckets: 1 })
  sketch.track("a")
  sketch.insert("a", most)
  sketch.delete("b", 5)
  before = copy sketch
  expect sketch.insert("a") fails Overflow {}
  expect sketch.release("a") fails Overflow {}
  expect sketch == before
  sketch.insert("b", 5)
  expect sketch.release("a") succeeds
}

test "a tracked key can't take the total past its limit" {
  var sketch = sketch_of([("b", most)], ["a"])
  expect sketch.insert("a") fails Overflow {}
  expect sketch == sketch_of([("b", most)], ["a"])
}

test "a count can go from one end of its range to the other, if the counter has room" {
  var sketch = Sketch(Shape { seed: u64(each(0..8)), rows: 1 })
  sketch.insert("a")
  is_positive = sketch.counters(0).has(1)
  if is_positive { sketch.delete("a", 2) } else { sketch.delete("a") }
  before = copy sketch

  // These take the counter to one end of its range, and then to the other.
  sketch.track("a", most)
  sketch.track("a", least)
  expect sketch.counters(0).has(if is_positive { most } else { least })
  expect sketch.tracked_keys() == [counted("a", least)]
  sketch.release("a")
  expect sketch == before
}

test "tracking that would overflow a counter changes nothing" {
  var sketch = sketch_of([("a", most)], each([], ["b"]))
  before = copy sketch
  expect sketch.track("a", -2) fails Overflow {}
  expect sketch == before
}

// README.md warns of this seed, under which these two keys have the same fingerprint.
test "a key with the same hash doesn't move a tracked key's count" {
  var sketch = Sketch(Shape { seed: 2_691_343_689_449_507_777 })
  twin = 7 + (1 << 32)
  sketch.track_int(7)
  sketch.insert_int(twin, 100)
  sketch.release_int(twin)
  expect sketch.tracked_keys() == [TrackedKey { key: :number(7), count: 0 }]
  sketch.release_int(7)
  expect sketch.frequency_int(7).interval().value == 100.0
}

test "a merge needs both sides to track the same keys, and adds their counts" {
  var ours = orders(["guest"]), theirs = visits([])
  expect ours.merge(theirs) fails TrackingMismatch { key } and key == :bytes("guest".bytes)
  expect theirs.merge(ours) fails TrackingMismatch { key } and key == :bytes("guest".bytes)
  expect ours == orders(["guest"]) and theirs == visits([])

  theirs.track("guest", 2)
  expect theirs == visits(["guest"])
  ours.merge(theirs)
  expect ours.tracked_keys() == [counted("guest", 1002)] and ours.total == 1282
  expect ours == sketch_of([("guest", 1002), ("ann", 230), ("cy", 50)], ["guest"])
}

test "a refused merge names the first key that only one side tracks, even with a count of zero" {
  var ours = sketch_of([], ["a", "d", "c"]), theirs = sketch_of([], ["e", "b", "a"])
  expect ours.merge(theirs) fails TrackingMismatch { key } and key == :bytes("b".bytes)
  expect theirs.merge(ours) fails TrackingMismatch { key } and key == :bytes("b".bytes)
}

test "a merge reports a different shape, then different keys, and then an overflow" {
  var sketch = sketch_of([("a", most)], ["a"])
  expect sketch.merge(Sketch(Shape { seed: 1 })) fails Mismatch { .. }
  expect sketch.merge(sketch_of([("a", 1)])) fails TrackingMismatch { .. }
}

test "a merge that would overflow a count or a counter leaves every count as it was" {
  var sketch = sketch_of([("a", 1), ("b", -most), ("c", most - 1)], each(["a", "c"], ["a"]))
  var other = copy sketch
  other.insert("b", most)
  other.delete("c", most - 9)
  before = copy sketch
  expect sketch.merge(other) fails Overflow {}
  expect sketch == before
}

test "a refused merge says which key it was, whatever its kind" {
  expect "{TrackingMismatch { key: :bytes("42".bytes) }}"
    == `the sketches can't be merged: only one tracks the key "42"`
  expect "{TrackingMismatch { key: :number(42) }}".ends_with("the key 42")
  expect "{TrackingMismatch { key: :bytes([0xff, 0]) }}".ends_with("the key 0xff00")
}

test "keys that both sides track contribute exactly, and only the rest give a margin" {
  (ours, theirs) = (orders(["guest"]), visits(["guest"]))
  expect "{ours.join_size(theirs)}" == "8000 ± 398"
  expect "{ours.distance(theirs)}" == "1013.61 ± 0.87"
  expect "{ours.self_join_size()}" == "1000900 ± 51"
  expect ours.skew() is some(skew) and "{skew}" == "971.748 ± 0.049"
  expect ours.frequency("guest") == :about(Interval { value: 1000.0, margin: 0.0 })
}

test "the zero label is judged on the whole answer" {
  ours = sketch_of([("guest", -3000), ("ann", 30)], ["guest"])
  expect "{ours.join_size(visits(["guest"]))}" == "indistinguishable from zero (0 ± 398)"
  only_bo = sketch_of([("guest", 1000), ("bo", 30)], ["guest"])
  expect "{only_bo.join_size(visits(["guest"]))}" == "2000 ± 398"
}

test "large exact products that nearly cancel aren't rounded first" {
  ours = sketch_of([("a", 3_000_000_001), ("b", -3_000_000_000)], ["a", "b"])
  theirs = sketch_of([("a", 3_000_000_001), ("b", 3_000_000_002)], ["a", "b"])
  expect ours.join_size(theirs) == :about(Interval { value: 1.0, margin: 0.0 })
}

test "the exact part and the rest are rounded together" {
  ours = sketch_of([("a", (1 << 53) + 1), ("b", 1)], ["a"])
  theirs = sketch_of([("a", 1), ("b", 1)], ["a"])
  expect ours.join_size(theirs).interval().value == F64((1 << 53) + 2)
}

test "an exact skew or distance prints all its digits" {
  var ours = sketch_of([("ann", 2), ("bo", 1)], ["ann", "bo"])
  theirs = sketch_of([("ann", 1)], ["ann", "bo"])
  expect ours.skew() is some(skew) and "{skew}" == "1.6666666666666667 ± 0"
  expect "{ours.distance(theirs)}" == "1.4142135623730951 ± 0"
  expect "{ours.join_size(theirs)}" == "2 ± 0"
  expect "{ours.distance(ours)}" == "indistinguishable from zero (0 ± 0)"
  ours.insert("ann")
  expect ours.skew() is some(higher) and "{higher}" == "2.5 ± 0"
}

test "an exact skew just above 1 doesn't read as if no key repeats" {
  (key_count, repeats, printed) =
    each((100, 16, "1.2758620689655173 ± 0"), (99_999, 1, "1.00002 ± 0"))
  var sketch = Sketch(usual_shape)
  for key in 0..key_count { sketch.track_int(key) }
  for key in 0..key_count { sketch.insert_int(key) }
  for key in 0..repeats { sketch.insert_int(key) }
  expect sketch.skew() is some(skew) and "{skew}" == printed
}

test "in a sketch that's too small, only a tracked key's frequency has a finite margin" {
  var sketch = Sketch(Shape { seed: 1, rows: 1, buckets: 1 })
  sketch.track_int(7)
  expect "{sketch.frequency_int(7)}" == "indistinguishable from zero (0 ± 0)"
  sketch.delete_int(7, 4)
  expect "{sketch.frequency_int(7)}" == "-4 ± 0"
  expect "{sketch.self_join_size()}" == "indistinguishable from zero (16 ± infinity)"
}

test "a key that only one side tracks is treated as if released" {
  (ours, theirs) = (orders(["guest"]), visits([]))
  plain = orders([]).join_size(theirs)
  expect "{plain}" == "indistinguishable from zero (8000 ± 13281)"
  expect ours.join_size(theirs) == plain and theirs.join_size(ours) == plain
  expect ours.distance(theirs) == orders([]).distance(theirs)
  expect theirs.distance(ours) == orders([]).distance(theirs)
}

test "each side can track keys of its own, beside those that both do" {
  (ours, theirs) = (orders(["guest", "ann"]), visits(["cy", "guest"]))
  expect ours.join_size(theirs) == orders(["guest"]).join_size(visits(["guest"]))
  expect ours.distance(theirs) == orders(["guest"]).distance(visits(["guest"]))
}

test "a key that couldn't be released still counts in a join and a distance" {
  var sketch = Sketch(Shape { seed: 2027, rows: 1, buckets: 1 }), other = copy sketch
  sketch.track("a")
  sketch.insert("a", most)
  sketch.delete("b", 5)
  other.insert("a")
  wanted = Interval { value: 2.0.powi(63), margin: F64.infinity() }
  expect sketch.join_size(other) == :indistinguishable_from_zero(wanted)
  expect other.distance(sketch) == :indistinguishable_from_zero(wanted)
}

test "a key that's treated as released can take its counters far past 64 bits" {
  // Half of the copies of "a" end up in its count, and half in the counters.
  var ours = sketch_of([("a", most), ("b", -most)])
  ours.track("a")
  ours.insert("a", most)
  expect ours.release("a") fails Overflow {}
  expect ours.join_size(sketch_of([("a", 1)])) is :about(pairs) and pairs.value == 2.0.powi(64)
}
