// README.md's example of tracking hot keys. It's here so that the tests can run it on other tables.

import joinsize { Confidence, Shape, Sketch }

// Exact counts by id. They stand for queries like `select count(*) from orders where customer = …`.
pub data Tables { orders: List<Int>, customers: List<Int> }

// `finder` is a second sketch of the orders, with another seed. It's only for finding keys.
pub data Sketches { orders: Sketch, customers: Sketch, finder: Sketch }

pub fn Sketches.new(tables: Tables, shape: Shape) -> Sketches {
  Sketches {
    orders: sketch_of(tables.orders, shape),
    customers: sketch_of(tables.customers, shape),
    finder: sketch_of(tables.orders, Shape { ..shape, seed: shape.seed +% 1 }),
  }
}

fn sketch_of(counts: [Int], shape: Shape) -> Sketch {
  var sketch = Sketch(shape)
  for id, count in counts { sketch.insert_int(id, count) }
  sketch
}

// Runs one round, and returns whether it tracked any key.
pub fn Sketches.track_hot_keys(
  edit self,
  tables: Tables,
  sample: [Int],
  confidence: Confidence = 0.99,
) -> Bool {
  var has_tracked = false
  for hot in @finder.hot_keys(sample, confidence) {
    count = tables.orders[hot.key]

    // A key can look hot just by sharing its counters, and then isn't worth tracking.
    if F64(count).abs() <= hot.estimate.interval().margin { continue }
    @finder.track_int(hot.key, count)
    @orders.track_int(hot.key, count)
    @customers.track_int(hot.key, tables.customers[hot.key])
    has_tracked = true
  }

  has_tracked
}

fn main() {
  tables = Tables {
    orders: [222_222, 9000] + List.filled(199_998, 10),
    customers: List.filled(200_000, 1),
  }

  var sketches = Sketches(tables, Shape { seed: 2027 })
  sample = [0, 41, 1, 0, 977]  // The customers of a few random orders.
  while sketches.track_hot_keys(tables, sample) {
    // This prints "2202022 ± 287115", and in the next round "2202482 ± 126933".
    Console.print("{sketches.orders.join_size(sketches.customers)}")
  }
}
