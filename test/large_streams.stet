// Sketches two streams of millions of keys, checks the estimates, and prints how long it all took.

import bytes
import joinsize { Estimate, Shape, Sketch }

const key_count = 2_000_000

fn check(name: Str, estimate: Estimate, truth: F64) {
  Console.print("{name}: {estimate}, and exactly {truth}")
  if not (estimate is :about(interval) and interval.has(truth)) { panic("{name} is wrong") }
}

fn timed<E>(name: Str, calls: Int, work: fn() fails E) fails E {
  start = Clock.monotonic()
  work()
  nanoseconds = (Clock.monotonic() - start).float_seconds() * 1e9 / F64(calls)
  Console.print("{name}: {nanoseconds.to_fixed(0)} ns each")
}

// Tracks all of the left's keys, first on that side alone, and then those in common on both.
fn check_many_tracked(left: Sketch, right: Sketch, pairs: F64) {
  var ours = copy left, theirs = copy right
  timed("track_int", key_count, () => {
    for key in reverse 0..key_count { ours.track_int(key, 1000) }
  })

  if ours.join_size(right) != left.join_size(right) { panic("one side's tracking changed a join") }
  for key in key_count / 2..key_count { theirs.track_int(key, 2000) }
  check("join, with the common keys tracked", ours.join_size(theirs), pairs)

  var loaded = bytes.try_decode<Sketch>(bytes.encode(ours)) else panic("it didn't load")
  if loaded != ours { panic("the tracked keys didn't load as they were saved") }
  loaded.merge(ours)
  check("self-join, with every key tracked", loaded.self_join_size(), F64(key_count) * 4e6)

  for key in 0..key_count { ours.release_int(key) }
  if ours != left { panic("releasing every key didn't give the plain sketch") }
}

// Shrinks a sketch of over a million counters to the size of `left`, which has the same keys.
fn check_shrinking(left: Sketch) {
  var large = Sketch(Shape { ..left.shape, rows: 11, buckets: 24 * left.shape.buckets })
  for key in 0..key_count { large.insert_int(key, 1000) }
  timed("shrunk_to, from a million counters", 1, () => {
    small = large.shrunk_to(left.shape.rows, left.shape.buckets)
    if small != left {
      panic("shrinking didn't give the sketch that was built small")
    }
  })
}

fn main() {
  shape = Shape { seed: 1 }
  var left = Sketch(shape), right = Sketch(shape), names = Sketch(shape)

  // Half of each side's keys are in the other.
  timed("insert_int", key_count, () => {
    for key in 0..key_count { left.insert_int(key, 1000) }
  })

  for key in 0..key_count { right.insert_int(key + key_count / 2, 2000) }

  keys = List.filled_by(key_count, number => "customer-{number}")
  timed("insert", key_count, () => {
    for key in keys { names.insert(key) }
  })

  // One key in 200 is tracked.
  var tracking = Sketch(shape)
  for number in 0..key_count by 200 { tracking.track(keys[number]) }
  timed("insert, with 10,000 keys tracked", key_count, () => {
    for key in keys { tracking.insert(key) }
  })

  for number in 0..key_count by 200 { tracking.release(keys[number]) }
  if tracking != names { panic("releasing every key didn't give the plain sketch") }

  pairs = F64(key_count / 2) * 1000.0 * 2000.0
  timed("join_size", 1, () => check("join", left.join_size(right), pairs))
  check("self-join", names.self_join_size(), F64(key_count))
  check("distance", left.distance(right), (F64(key_count / 2) * (1e6 + 1e6 + 4e6)).sqrt())

  var skewed = copy names
  skewed.insert(keys[77], 5000)
  timed("hot_keys", key_count, () => {
    if skewed.hot_keys(keys).map(hot => hot.key) != [keys[77]] { panic("the hot keys are wrong") }
  })

  check_many_tracked(left, right, pairs)
  check_shrinking(left)

  var loaded = bytes.try_decode<Sketch>(bytes.encode(names)) else panic("it didn't load")
  for key in reverse keys { loaded.delete(key) }
  if loaded != Sketch(shape) { panic("deleting every key left something behind") }
}
