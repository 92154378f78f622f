// Asking for one key's frequency, and finding the hot keys among some candidates.

import joinsize { HotKey, Interval, Shape, Sketch }
import ./helpers { customer_count, guest_id, shop_customers, shop_orders, sketch_of, usual_shape }

fn letters() -> Sketch {
  var sketch = sketch_of([("a", 500), ("d", 500), ("c", 3), ("b", -900)])
  sketch.insert_int(7, 600)
  sketch
}

test "a key's frequency is estimated, and labeled like other estimates" {
  sketch = letters()
  expect "{sketch.frequency("b")}" == "-900 ± 83"
  expect "{sketch.frequency_int(7)}" == "600 ± 83"
  expect "{sketch.frequency("c")}" == "indistinguishable from zero (3 ± 83)"
}

test "a key that was never inserted has a frequency of zero, with no minus sign" {
  expect "{letters().frequency("{each(0..20)}")}" == "indistinguishable from zero (0 ± 83)"
}

// Under some of these seeds, the key's sign is negative and its counter is the lowest Int.
test "a frequency can be one past the highest Int" {
  var reached = 0
  for seed in 0..8 {
    var sketch = Sketch(Shape { seed: u64(seed), rows: 1 })
    sketch.insert("a", Int.max_value())
    sketch.delete("b")
    sketch.insert("a") catch _ { continue }
    expect sketch.frequency("a") is :about(Interval { value, .. }) and value == 2.0.powi(63)
    reached += 1
  }

  expect reached > 0
}

fn values<K: Copy>(hot: [HotKey<K>]) -> List<(K, F64)> {
  hot.map(each => (each.key, each.estimate.interval().value))
}

test "hot keys come once each, the largest first, and ties in the order given" {
  sketch = letters()
  expect values(sketch.hot_keys(["c", "d", "a", "b", "a", "7"]))
    == [("b", -900.0), ("d", 500.0), ("a", 500.0)]
  expect values(sketch.hot_keys(["a", "d", "a"])) == [("a", 500.0), ("d", 500.0)]
  expect values(sketch.hot_keys([8, 7])) == [(7, 600.0)]
  expect sketch.hot_keys(List<Int>()).is_empty()
}

test "many ties keep their order, whatever their signs" {
  var sketch = Sketch(usual_shape)
  candidates = List.filled_by(100, at => at * 37 % 100)
  for key in candidates {
    if key % 3 == 0 { sketch.delete_int(key, 10) } else { sketch.insert_int(key, 10) }
  }

  expect sketch.hot_keys(candidates + candidates.reversed()).map(hot => hot.key) == candidates
}

test "candidates can be text or bytes, owned or borrowed" {
  var sketch = letters()
  sketch.insert([0xff, 0], 700)
  texts: List<Text> = ["c", "a"]
  expect sketch.hot_keys(texts).map(hot => hot.key) == ["a"]
  lists: List<List<u8>> = [['a'], [0xff], [0xff, 0]]
  expect sketch.hot_keys(lists).map(hot => hot.key) == [lists[2], lists[0]]
  expect values(sketch.hot_keys(lists.map(list => list[..]))).map(((_, n)) => n) == [700.0, 500.0]
}

fn printed<K: Copy>(hot: [HotKey<K>]) -> List<(K, Text)> {
  hot.map(each => (each.key, "{each.estimate}"))
}

test "long candidates are told apart by their last byte, as text or bytes, owned or borrowed" {
  prefix = "x".repeat(100)
  sketch = sketch_of([("{prefix}a", 500), ("{prefix}b", 900)])
  texts: List<Text> = ["{prefix}a", prefix, "{prefix}b", "{prefix}c"]
  strs: List<Str> = texts.map(text => text[..])
  lists: List<List<u8>> = texts.map(text => copy text.bytes)
  slices: List<[u8]> = lists.map(list => list[..])
  expect printed(sketch.hot_keys(texts)) == [(texts[2], "900 ± 66"), (texts[0], "500 ± 66")]
  expect printed(sketch.hot_keys(strs)) == [(strs[2], "900 ± 66"), (strs[0], "500 ± 66")]
  expect printed(sketch.hot_keys(lists)) == [(lists[2], "900 ± 66"), (lists[0], "500 ± 66")]
  expect printed(sketch.hot_keys(slices)) == [(slices[2], "900 ± 66"), (slices[0], "500 ± 66")]
}

test "a hot key has the estimate that asking for its frequency gives, at any confidence" {
  var sketch = letters()
  sketch.insert("e", 70)
  expect sketch.hot_keys(["e", "a"]) == [HotKey { key: "a", estimate: sketch.frequency("a") }]
  expect sketch.hot_keys(["e", "a"], confidence: 0.5)
    == ["a", "e"].map(key => HotKey { key, estimate: sketch.frequency(key, 0.5) })
}

test "a sketch that's too small finds no hot keys" {
  var sketch = Sketch(Shape { seed: 2027, buckets: 3 })
  sketch.insert("a", 1000)
  expect sketch.hot_keys(["a"]).is_empty()
}

test "once the hot keys are tracked, the next round finds smaller ones" {
  var sketch = letters()
  for (key, frequency) in [("a", 500), ("b", -900), ("d", 500)] { sketch.track(key, frequency) }
  sketch.track_int(7, 600)
  hot = sketch.hot_keys(["c", "d", "a", "b", "a", "7"])
  expect values(hot) == [("c", 3.0)] and hot[0].estimate.interval().margin < 0.2
}

test "a tracked key isn't found again, even if a wrong count left copies in the counters" {
  var sketch = letters()
  sketch.track("a", 1)
  sketch.track_int(7)
  expect values(sketch.hot_keys(["a", "d"])) == [("d", 500.0)]
  expect sketch.hot_keys([7]).is_empty()
}

test "setting a guest customer aside makes a useless estimate useful" {
  var customers = shop_customers(), orders = shop_orders()
  ids = List.filled_by(customer_count, id => id)
  expect "{orders.join_size(customers)}" == "indistinguishable from zero (3112240 ± 6355921)"
  expect values(orders.hot_keys(ids)) == [(guest_id, 222_262.0)]

  // The guest's id is known beforehand, so tracking it needs no second sketch.
  orders.track_int(guest_id, 222_222)
  customers.track_int(guest_id, 1)
  join = orders.join_size(customers)
  expect "{join}" == "2193632 ± 126942" and join.interval().has(2_222_212.0)
}
