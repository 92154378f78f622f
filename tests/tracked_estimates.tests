// The estimates of sketches that track keys, which have an exact part and an estimated one.

import joinsize { Interval, Overflow, Shape, Sketch }
import ./helpers { most, orders, sketch_of, visits }

test "keys that both sides track contribute exactly, and only the rest give a margin" {
  (ours, theirs) = (orders(["guest"]), visits(["guest"]))
  expect "{ours.join_size(theirs)}" == "8000 ± 398"
  expect "{ours.distance(theirs)}" == "1013.61 ± 0.87"
  expect "{ours.self_join_size()}" == "1000900 ± 51"
  expect ours.skew() is some(skew) and "{skew}" == "971.748 ± 0.049"
  expect ours.frequency("guest") == :about(Interval { value: 1000.0, margin: 0.0 })
}

test "a tracked key's negative count gives an exact join and distance, and no skew" {
  (ours, theirs) = (sketch_of([("a", -3)], ["a"]), sketch_of([("a", 4)], ["a"]))
  expect "{ours.join_size(theirs)}" == "-12 ± 0"
  expect "{ours.distance(theirs)}" == "7 ± 0"
  expect ours.skew() is none
}

test "the zero label is judged on the whole answer" {
  ours = sketch_of([("guest", -3000), ("ann", 30)], ["guest"])
  expect "{ours.join_size(visits(["guest"]))}" == "indistinguishable from zero (0 ± 398)"
  only_bo = sketch_of([("guest", 1000), ("bo", 30)], ["guest"])
  expect "{only_bo.join_size(visits(["guest"]))}" == "2000 ± 398"
}

test "large exact products that nearly cancel aren't rounded first" {
  ours = sketch_of([("a", 3_000_000_001), ("b", -3_000_000_000)], ["a", "b"])
  theirs = sketch_of([("a", 3_000_000_001), ("b", 3_000_000_002)], ["a", "b"])
  expect ours.join_size(theirs) == :about(Interval { value: 1.0, margin: 0.0 })
}

test "the exact part and the rest are rounded together" {
  ours = sketch_of([("a", (1 << 53) + 1), ("b", 1)], ["a"])
  theirs = sketch_of([("a", 1), ("b", 1)], ["a"])
  expect ours.join_size(theirs).interval().value == F64((1 << 53) + 2)
}

test "in a sketch that's too small, only a tracked key's frequency has a finite margin" {
  var sketch = Sketch(Shape { seed: 1, rows: 1, buckets: 1 })
  sketch.track_int(7)
  expect "{sketch.frequency_int(7)}" == "indistinguishable from zero (0 ± 0)"
  sketch.delete_int(7, 4)
  expect "{sketch.frequency_int(7)}" == "-4 ± 0"
  expect "{sketch.self_join_size()}" == "indistinguishable from zero (16 ± infinity)"
}

test "a key that only one side tracks is treated as if released" {
  (ours, theirs) = (orders(["guest"]), visits([]))
  plain = orders([]).join_size(theirs)
  expect "{plain}" == "indistinguishable from zero (8000 ± 13281)"
  expect ours.join_size(theirs) == plain and theirs.join_size(ours) == plain
  expect ours.distance(theirs) == orders([]).distance(theirs)
  expect theirs.distance(ours) == orders([]).distance(theirs)
}

test "each side can track keys of its own, beside those that both do" {
  (ours, theirs) = (orders(["guest", "ann"]), visits(["cy", "guest"]))
  expect ours.join_size(theirs) == orders(["guest"]).join_size(visits(["guest"]))
  expect ours.distance(theirs) == orders(["guest"]).distance(visits(["guest"]))
}

test "a small distance between huge counts isn't rounded away when only one side tracks the key" {
  (ours, theirs) = (sketch_of([("a", (1 << 62) + 3)], ["a"]), sketch_of([("a", 1 << 62)]))
  expect "{ours.distance(theirs)}" == "3.000 ± 0.084"
  expect "{theirs.distance(ours)}" == "3.000 ± 0.084"
}

test "a key that couldn't be released still counts in a join and a distance" {
  var sketch = Sketch(Shape { seed: 2027, rows: 1, buckets: 1 }), other = copy sketch
  sketch.track("a")
  sketch.insert("a", most)
  sketch.delete("b", 5)
  other.insert("a")
  wanted = Interval { value: 2.0.powi(63), margin: F64.infinity() }
  expect sketch.join_size(other) == :indistinguishable_from_zero(wanted)
  expect other.distance(sketch) == :indistinguishable_from_zero(wanted)
}

test "a key that's treated as released can take its counters far past 64 bits" {
  // Half of the copies of "a" end up in its count, and half in the counters.
  var ours = sketch_of([("a", most), ("b", -most)])
  ours.track("a")
  ours.insert("a", most)
  expect ours.release("a") fails Overflow {}
  expect ours.join_size(sketch_of([("a", 1)])) is :about(pairs) and pairs.value == 2.0.powi(64)
}
