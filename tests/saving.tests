// Saving and loading, and the bytes and counters that must be the same in every release.

import bytes
import codec
import joinsize { Saved, Shape, Sketch, TrackedKey }
import ./helpers { counted, least, load, most, saved_and_loaded, sketch_of, usual_shape }

test "a saved sketch loads, and carries on as the original would" (seed: u64, keys: List<Text>) {
  var sketch = Sketch(Shape { seed, rows: 3, buckets: 5 })
  for key in keys { sketch.insert(key) }

  var loaded = saved_and_loaded(sketch)
  expect loaded == sketch
  for key in keys { loaded.delete(key) }
  expect loaded == Sketch(sketch.shape)
}

test "counters that don't fit their shape are refused" {
  saved = Saved {
    shape: Shape { seed: 1, rows: 2, buckets: 2 },
    total: 0,
    counters: [[1, -1], [least, most]],
  }

  expect load(saved) is not none
  expect load(Saved { ..saved, counters: [[1, -1]] }) is none
  expect load(Saved { ..saved, counters: [[1, -1], [0]] }) is none
  expect load(Saved { ..saved, counters: [[1, -1], [0, 0], [0, 0]] }) is none
  expect load(Saved { ..saved, counters: [[1, -1], [0, 0, 0]] }) is none
  largest = Shape { seed: 1, rows: 1 << 32, buckets: 1 << 32 }
  expect load(Saved { ..saved, shape: largest, counters: [] }) is none
}

test "a sketch that's cut short is refused" {
  saved = bytes.encode(Sketch(Shape { seed: 1, rows: 2, buckets: 3 }))
  expect bytes.try_decode<Sketch>(saved[..each(0..saved.size)]) is none
}

// If this fails, saved sketches would no longer agree with new ones. The counters were worked out
// by a separate implementation of the hashes.
test "keys go to the counters that they always have" {
  var sketch = Sketch(Shape { seed: 2027, rows: 3, buckets: 5 })
  sketch.insert("")
  sketch.insert("apple", 10)
  sketch.insert("a key of more than sixteen bytes", 100)
  sketch.insert_int(42, 1000)
  sketch.insert_int(-7, 10_000)
  expect sketch.counters(0) == [-1100, 0, -9999, 0, 10]
  expect sketch.counters(1) == [10_000, 0, 1011, 0, 100]
  expect sketch.counters(2) == [0, 9900, -1000, -11, 0]
}

// These came from a separate implementation too.
test "long keys, a seed of 64 bits and late rows give the counters that they always have" {
  var sketch = Sketch(Shape { seed: 0xfedc_ba98_7654_3210, rows: 300, buckets: 4 })
  folder = "https://example.com/" + "a/".repeat(500)
  sketch.insert("{folder}1")
  sketch.insert("{folder}2", 10)
  sketch.insert([0xff, 0, 0x80, 0x20], 100)
  sketch.insert("Été ", 1000)
  sketch.insert_int(Int.min_value(), 10_000)
  sketch.insert_int(Int.max_value(), 100_000)
  expect sketch.counters(0) == [-99_990, 10_000, 0, -1101]
  expect sketch.counters(8) == [100_000, -10_000, -909, 0]
  expect sketch.counters(9) == [10_001, 99_990, 0, -900]
  expect sketch.counters(64) == [10, 101_000, -101, 10_000]
  expect sketch.counters(299) == [110_010, -999, 0, 100]
}

test "keys go to the buckets that they always have, in a row of a million" {
  var sketch = Sketch(Shape { seed: u64.max_value(), rows: 2, buckets: 1_000_003 })
  sketch.insert("apple")
  sketch.insert_int(42, 10)
  expect sketch.counters(0)[584_256] == -1 and sketch.counters(0)[974_601] == 10
  expect sketch.counters(1)[99_321] == -10 and sketch.counters(1)[177_740] == -1
}

// The first release wrote these bytes.
const old_sketch_hex =
  "83d103e5442d9662e903f20300000000e9030000de03000083c502af99e9ec03021f1032547698badcfe39dd03"

test "a sketch that an earlier release saved still loads, and its keys can be deleted" {
  saved = codec.from_hex(old_sketch_hex) else panic("it's hex")
  var sketch = bytes.try_decode<Sketch>(saved) else panic("it didn't load")
  expect sketch.total == -990 and sketch.tracked_keys().is_empty()
  sketch.delete("apple", 10)
  sketch.insert_int(42, 1000)
  expect sketch == Sketch(Shape { seed: 0xfedc_ba98_7654_3210, rows: 2, buckets: 3 })
}

test "a sketch that tracks keys saves the bytes that it always has, which are its Saved's" {
  shape = Shape { seed: 2027, rows: 2, buckets: 3 }
  var sketch = sketch_of([("guest", 1000), ("ann", 30)], ["guest"], shape)
  sketch.track_int(7, -2)
  expect codec.hex(bytes.encode(sketch))
    == "84d1036b33e5442d9662ec0300e400ec0300e000a20279a045e4c1766b0721c1b5b545677565737419e80383c502af99e9ec030219eb07190604"

  counters: List<List<Int>> = [sketch.counters(0), sketch.counters(1)]
  saved = Saved { shape, total: 1030, counters, tracked: sketch.tracked_keys() }
  expect bytes.encode(sketch) == bytes.encode(saved)
  expect bytes.try_decode<Saved>(bytes.encode(sketch)) == saved
}

test "tracked keys are saved, and the order that they were tracked in isn't" {
  var first = Sketch(Shape { seed: 2027 }), second = copy first
  first.track("x")
  first.track_int(42)
  first.track("42")
  second.track("42")
  second.track_int(42)
  second.track("x")
  for _ in 0..3 {
    first.insert_int(42)
    second.insert_int(42)
  }

  expect first == second and bytes.encode(first) == bytes.encode(second)
  loaded = saved_and_loaded(second)
  expect loaded == first
  expect loaded.tracked_keys() == [
    TrackedKey { key: :number(42), count: 3 },
    TrackedKey { key: :bytes("42".bytes), count: 0 },
    TrackedKey { key: :bytes("x".bytes), count: 0 },
  ]
}

test "a loaded sketch lists its numbers from the lowest up, and then its bytes in order" {
  var sketch = Sketch(usual_shape)
  sketch.track("b")
  sketch.track([0xff])
  sketch.track("ab")
  sketch.track("")
  sketch.track_int(3)
  sketch.track("a")
  sketch.track_int(-2)
  sketch.track("Z")
  sketch.track_int(least)
  numbers = [least, -2, 3].map(number => TrackedKey { key: :number(number), count: 0 })
  texts = ["", "Z", "a", "ab", "b"].map(text => counted(text, 0))
  expect saved_and_loaded(sketch).tracked_keys()
    == numbers + texts + [TrackedKey { key: :bytes([0xff]), count: 0 }]
}

test "any keys save the same bytes in either order" (texts: Set<List<u8>>, numbers: Set<Int>) {
  var first = Sketch(Shape { seed: 1, rows: 2, buckets: 3 }), second = copy first
  for key in texts { first.track(key, key.size) }
  for key in numbers { first.track_int(key, key % 1000) }
  for key in reverse numbers.keys() { second.track_int(key, key % 1000) }
  for key in reverse texts.keys() { second.track(key, key.size) }
  expect bytes.encode(first) == bytes.encode(second)
}

test "a saved sketch that tracks a key twice is refused" {
  shape = Shape { seed: 1, rows: 1, buckets: 1 }
  second_key = each(7, 8)
  tracked: List<TrackedKey> = [
    TrackedKey { key: :number(7), count: 1 },
    TrackedKey { key: :number(second_key), count: 2 },
  ]
  expect (load(Saved { shape, total: 0, counters: [[0]], tracked }) is none) == (second_key == 7)
}
