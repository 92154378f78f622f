// Ways to make a sketch, which the other tests share.

import bytes
import joinsize { Saved, Shape, Sketch, TrackedKey }

pub const most = Int.max_value()
pub const least = Int.min_value()

pub const usual_shape = Shape { seed: 2027 }

// The keys in `tracking` are tracked while the sketch is empty. A negative frequency is deleted.
pub fn sketch_of(
  frequencies: [(Text, Int)],
  tracking: [Str] = [],
  shape: Shape = usual_shape,
) -> Sketch {
  var sketch = Sketch(shape)
  for key in tracking { sketch.track(key) }
  for (key, count) in frequencies {
    if count >= 0 { sketch.insert(key, count) } else { sketch.delete(key, -count) }
  }

  sketch
}

// Does what `sketch_of` does, for keys that are numbers.
pub fn sketch_of_ints(
  frequencies: [(Int, Int)],
  tracking: [Int] = [],
  shape: Shape = usual_shape,
) -> Sketch {
  var sketch = Sketch(shape)
  for key in tracking { sketch.track_int(key) }
  for (key, count) in frequencies {
    if count >= 0 { sketch.insert_int(key, count) } else { sketch.delete_int(key, -count) }
  }

  sketch
}

// Returns a sketch with exactly these rows of counters.
pub fn sketch_with_counters(counters: List<List<Int>>, total: Int = 0, seed: u64 = 2027) -> Sketch {
  shape = Shape { seed, rows: counters.size, buckets: counters[0].size }
  load(Saved { shape, total, counters }) else panic("the rows are all the same length")
}

// Returns none if these bytes are refused as a sketch.
pub fn load(saved: Saved) -> Sketch? { bytes.try_decode<Sketch>(bytes.encode(saved)) }

pub fn saved_and_loaded(sketch: Sketch) -> Sketch {
  bytes.try_decode<Sketch>(bytes.encode(sketch)) else panic("it was just saved")
}

// It's small, so that keys often share a bucket.
pub fn tiny(seed: u64) -> Sketch { Sketch(Shape { seed, rows: 4, buckets: 3 }) }

// Two small tables with a hot key, whose join has 8,000 rows.
pub fn orders(tracking: [Str]) -> Sketch { sketch_of([("guest", 1000), ("ann", 30)], tracking) }

pub fn visits(tracking: [Str]) -> Sketch {
  sketch_of([("guest", 2), ("ann", 200), ("cy", 50)], tracking)
}

pub fn counted(key: Str, count: Int) -> TrackedKey { TrackedKey { key: :bytes(key.bytes), count } }

// A shop whose guest customer has a tenth of the orders. Joining its two tables gives 2,222,212
// rows.
pub const guest_id = 0
pub const customer_count = 200_000

pub fn shop_customers(tracking: [Int] = [], shape: Shape = usual_shape) -> Sketch {
  sketch_of_ints(List.filled_by(customer_count, id => (id, 1)), tracking, shape)
}

pub fn shop_orders(tracking: [Int] = [], shape: Shape = usual_shape) -> Sketch {
  orders = List.filled_by(customer_count, id => (id, if id == guest_id { 222_222 } else { 10 }))
  sketch_of_ints(orders, tracking, shape)
}
