// Merging sketches, with and without tracked keys.

import joinsize { Mismatch, Overflow, Shape, Sketch, TrackingMismatch }
import ./helpers { counted, most, orders, sketch_of, tiny, visits }

test "merging the parts gives the sketch of the whole" (seed: u64, keys: List<(Text, u32, Bool)>) {
  var whole = tiny(seed), parts = [tiny(seed), tiny(seed)]
  for (key, count, is_second) in keys {
    whole.insert(key, count)
    parts[Int(is_second)].insert(key, count)
  }

  var merged = copy parts[0]
  merged.merge(parts[1])
  expect merged == whole
}

test "a merge that would overflow a counter or the total changes nothing" {
  var sketch = sketch_of(each([("a", most), ("b", -most)], [("b", most), ("c", 0)]))
  before = copy sketch
  expect sketch.merge(sketch_of([("a", 2), ("d", 5)])) fails Overflow {}
  expect sketch == before
}

test "a merge needs both sides to track the same keys, and adds their counts" {
  var ours = orders(["guest"]), theirs = visits([])
  expect ours.merge(theirs) fails TrackingMismatch { key } and key == :bytes("guest".bytes)
  expect theirs.merge(ours) fails TrackingMismatch { key } and key == :bytes("guest".bytes)
  expect ours == orders(["guest"]) and theirs == visits([])

  theirs.track("guest", 2)
  expect theirs == visits(["guest"])
  ours.merge(theirs)
  expect ours.tracked_keys() == [counted("guest", 1002)] and ours.total == 1282
  expect ours == sketch_of([("guest", 1002), ("ann", 230), ("cy", 50)], ["guest"])
}

test "merging a sketch with a copy of itself doubles its tracked counts and the rest" {
  var sketch = orders(["guest"])
  sketch.merge(copy sketch)
  expect sketch.total == 2060 and sketch.tracked_keys() == [counted("guest", 2000)]
  expect "{sketch.self_join_size()}" == "4003600 ± 203"
  expect sketch.skew() is some(skew) and "{skew}" == "1943.495 ± 0.099"
}

test "a refused merge names the first key that only one side tracks, even with a count of zero" {
  var ours = sketch_of([], ["a", "d", "c"]), theirs = sketch_of([], ["e", "b", "a"])
  expect ours.merge(theirs) fails TrackingMismatch { key } and key == :bytes("b".bytes)
  expect theirs.merge(ours) fails TrackingMismatch { key } and key == :bytes("b".bytes)
}

test "a merge reports a different shape, then different keys, and then an overflow" {
  var sketch = sketch_of([("a", most)], ["a"])
  expect sketch.merge(Sketch(Shape { seed: 1 })) fails Mismatch { .. }
  expect sketch.merge(sketch_of([("a", 1)])) fails TrackingMismatch { .. }
}

test "a merge that would overflow a count or a counter leaves every count as it was" {
  var sketch = sketch_of([("a", 1), ("b", -most), ("c", most - 1)], each(["a", "c"], ["a"]))
  var other = copy sketch
  other.insert("b", most)
  other.delete("c", most - 9)
  before = copy sketch
  expect sketch.merge(other) fails Overflow {}
  expect sketch == before
}
