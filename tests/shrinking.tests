// Shrinking a sketch to fewer rows or buckets.

import joinsize { CannotShrink, Dimension, Mismatch, Shape }
import ./helpers {
  counted, guest_id, least, most, orders, saved_and_loaded, shop_customers, shop_orders, sketch_of,
  sketch_with_counters, visits,
}

fn shape_of(rows: Dimension, buckets: Dimension) -> Shape { Shape { seed: 2027, rows, buckets } }

test "a large sketch joins a smaller one once it's shrunk, and not before" {
  orders = sketch_of([("ann", 30)], shape: shape_of(9, 65_536))
  visits = sketch_of([("ann", 200), ("cy", 50)])
  before = copy orders
  expect "{orders.shrunk_to(9, 4096).join_size(visits)}" == "6000 ± 398"
  expect orders.shape == shape_of(9, 65_536) and orders == before
  expect orders.join_size(visits) fails Mismatch { .. }
}

test "a shrunk sketch keeps its total and its tracked keys, and has its new size's margins" {
  ours = orders(["guest"]).shrunk_to(5, 1024)
  theirs = visits(["guest"]).shrunk_to(5, 1024)
  expect "{ours.join_size(theirs)}" == "8000 ± 1220"
  expect ours.total == 1030
  expect ours.tracked_keys() == [counted("guest", 1000)]
}

test "shrinking keeps the first rows, and adds neighboring counters" {
  var sketch = sketch_of([("a", 1), ("b", 10), ("c", 100)], shape: shape_of(3, 6))
  sketch.insert_int(7, 1000)
  sketch.delete("d", 10_000)
  small = sketch.shrunk_to(2, 3)
  expect small.shape == shape_of(2, 3) and small.total == -8889
  expect small.counters(0) == [10_009, 1000, -100]
  expect small.counters(1) == [-9900, -999, -10]
}

test "a shrunk sketch can be changed, merged and saved" {
  var sketch = sketch_of([("ann", 30)], shape: shape_of(9, 8192)).shrunk_to(9, 4096)
  sketch.delete("ann", 10)
  sketch.merge(sketch_of([("ann", 5), ("bo", 7)]))
  expect sketch.total == 32 and "{sketch.self_join_size()}" == "674 ± 38"
  expect saved_and_loaded(sketch) == sketch
}

test "a sketch shrinks to its own size, but not to more rows or buckets" {
  sketch = sketch_of([("ann", 30)])
  before = copy sketch
  expect sketch.shrunk_to(9, 4096) == sketch
  (rows, buckets) = each((10, 4096), (9, 8192), (3, 8192), (10, 1000), (1 << 32, 1 << 32))
  expect sketch.shrunk_to(rows, buckets) fails CannotShrink { ours, wanted, reason: :larger }
    and ours == shape_of(9, 4096)
    and wanted == shape_of(rows, buckets)
  expect sketch == before
}

test "two large tables join before and after they're shrunk" {
  large = shape_of(11, 12_288)
  (customers, orders) = (shop_customers([guest_id], large), shop_orders([guest_id], large))
  expect "{orders.join_size(customers)}" == "2206232 ± 66089"
  join = orders.shrunk_to(9, 4096).join_size(customers.shrunk_to(9, 4096))
  expect "{join}" == "2193632 ± 126942" and join.interval().has(2_222_212.0)
}

// Even counters that are all zero may hide keys that cancel, and that a new bucket would part.
test "buckets that don't divide the sketch's are refused, whatever it holds" {
  sketch = sketch_of([("ann", each(0, 30))], shape: shape_of(9, 38_991))
  buckets = each(2, 4096, 38_990)
  expect sketch.shrunk_to(5, buckets) fails CannotShrink { ours, wanted, reason: :not_a_divisor }
    and ours == shape_of(9, 38_991)
    and wanted == shape_of(5, buckets)
}

test "a shape that's chosen for a margin shrinks to the default once it's rounded up" {
  fine = Shape.for_margin(2027, 0.02) else panic("2% is within reach")
  orders = sketch_of([("ann", 30)], shape: Shape { ..fine, buckets: fine.buckets.round_up(4096) })
  expect fine.buckets == 38_991 and orders.shape.buckets == 40_960
  expect orders.shrunk_to(9, 4096) == sketch_of([("ann", 30)])
}

test "a counter that would overflow is refused with both sizes, unless its row is dropped" {
  sketch = sketch_with_counters([[1, 2, 3, 4], each([0, 0, most, 1], [least, -1, 0, 0])])
  before = copy sketch
  expect sketch.shrunk_to(2, 2) fails CannotShrink { ours, wanted, reason: :overflow }
    and ours == shape_of(2, 4)
    and wanted == shape_of(2, 2)
  expect sketch == before
  expect sketch.shrunk_to(1, 2).counters(0) == [3, 7]
}

test "a counter that fits isn't refused, even if its sum is out of range partway" {
  sketch = sketch_with_counters([[most, most, -most, least, least, most, 0, 1, -1], [0; 9]])
  expect sketch.shrunk_to(2, 3) fails CannotShrink { reason: :overflow, .. }
  expect sketch.shrunk_to(2, 1).counters(0) == [-2]
  expect sketch_with_counters([[most, most, -most, least, -1, 1]]).shrunk_to(1, 2).counters(0)
    == [most, least]
}
