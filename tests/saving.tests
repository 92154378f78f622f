import bytes
import joinsize { Saved, Shape, Sketch }

test "a saved sketch loads, and carries on as the original would" (seed: u64, keys: List<Text>) {
  var sketch = Sketch(Shape { seed, rows: 3, buckets: 5 })
  for key in keys { sketch.insert(key) }

  var loaded = bytes.try_decode<Sketch>(bytes.encode(sketch)) else panic("it was just written")
  expect loaded == sketch
  for key in keys { loaded.delete(key) }
  expect loaded == Sketch(sketch.shape)
}

fn load(shape: Shape, counters: List<List<Int>>) -> Sketch? {
  bytes.try_decode<Sketch>(bytes.encode(Saved { shape, total: 0, counters }))
}

test "counters that don't fit their shape are refused" {
  shape = Shape { seed: 1, rows: 2, buckets: 2 }
  expect load(shape, [[1, -1], [Int.min_value(), Int.max_value()]]) is not none
  expect load(shape, [[1, -1]]) is none
  expect load(shape, [[1, -1], [0]]) is none
  expect load(Shape { seed: 1, rows: 1 << 32, buckets: 1 << 32 }, []) is none
}

test "a sketch that's cut short is refused" {
  saved = bytes.encode(Sketch(Shape { seed: 1, rows: 2, buckets: 3 }))
  expect bytes.try_decode<Sketch>(saved[..each(0..saved.size)]) is none
}

// If this fails, saved sketches would no longer agree with new ones. The counters were worked out
// by a separate implementation of the hashes.
test "keys go to the counters that they always have" {
  var sketch = Sketch(Shape { seed: 2027, rows: 3, buckets: 5 })
  sketch.insert("")
  sketch.insert("apple", 10)
  sketch.insert("a key of more than sixteen bytes", 100)
  sketch.insert_int(42, 1000)
  sketch.insert_int(-7, 10_000)
  expect sketch.counters(0) == [-1100, 0, -9999, 0, 10]
  expect sketch.counters(1) == [10_000, 0, 1011, 0, 100]
  expect sketch.counters(2) == [0, 9900, -1000, -11, 0]
}
