// Asking for one key's frequency, and finding the hot keys among some candidates.

import joinsize { Interval, Shape, Sketch }

const shape = Shape { seed: 2027 }

fn letters() -> Sketch {
  var sketch = Sketch(shape)
  sketch.insert("a", 500)
  sketch.insert("d", 500)
  sketch.insert("c", 3)
  sketch.insert_int(7, 600)
  sketch.delete("b", 900)
  sketch
}

test "a key's frequency is estimated, and labeled like other estimates" {
  sketch = letters()
  expect "{sketch.frequency("b")}" == "-900 ± 83"
  expect "{sketch.frequency_int(7)}" == "600 ± 83"
  expect "{sketch.frequency("c")}" == "indistinguishable from zero (3 ± 83)"
}

test "a key that was never inserted has a frequency of zero, with no minus sign" {
  expect "{letters().frequency("{each(0..20)}")}" == "indistinguishable from zero (0 ± 83)"
}

// Under some of these seeds, the key's sign is negative and its counter is the lowest Int.
test "a frequency can be one past the highest Int" {
  var reached = 0
  for seed in 0..8 {
    var sketch = Sketch(Shape { seed: u64(seed), rows: 1 })
    sketch.insert("a", Int.max_value())
    sketch.delete("b")
    sketch.insert("a") catch _ { continue }
    expect sketch.frequency("a") is :about(Interval { value, .. }) and value == 2.0.powi(63)
    reached += 1
  }

  expect reached > 0
}
