const most = Int.max_value()

// It's small, so that keys often share a bucket.
fn tiny(seed: u64) -> Sketch { Sketch(Shape { seed, rows: 4, buckets: 3 }) }

test "a key moves one counter in each row, up or down by its count" (seed: u64, key: Text) {
  var sketch = tiny(seed)
  sketch.insert(key, 5)
  expect sketch.total == 5
  for row in 0..4 {
    expect sketch.counters(row).map(n => n.abs()).sorted() == [0, 0, 5]
  }
}

test "deleting in any order restores every counter" (seed: u64, keys: List<(Text, Int, u32)>) {
  var sketch = tiny(seed)
  sketch.insert("already there", 3)
  before = copy sketch
  for (text, number, count) in keys {
    sketch.insert(text, count)
    sketch.insert_int(number, count)
  }

  for (text, _, count) in keys { sketch.delete(text, count) }
  for (_, number, count) in reverse keys { sketch.delete_int(number, count) }
  expect sketch == before
}

test "a key can be deleted before it's inserted" {
  var sketch = tiny(1)
  sketch.delete("late")
  expect sketch.total == -1
  sketch.insert("late")
  expect sketch == tiny(1)
}

test "the total can reach its limit but not pass it" {
  var sketch = Sketch(Shape { seed: 1 })
  sketch.insert("a", most)
  before = copy sketch
  expect sketch.insert("b") fails Overflow {}
  expect sketch == before
  sketch.delete("a", most)
  expect sketch == Sketch(Shape { seed: 1 })
}

// Over the seeds, each row gets to be the first that overflows.
test "an overflow in any row leaves all the rows as they were" {
  var first_full_rows = Set<Int>()
  for seed in 0..200 {
    var sketch = tiny(u64(seed)), probe = tiny(u64(seed))
    sketch.delete("a", most)
    probe.insert("b", 2)
    full_row = List.filled_by(4, row => row).find_where(row => {
      sums = List.filled_by(3, at => i128(sketch.counters(row)[at]) + probe.counters(row)[at])
      sums.any(sum => Int.of(sum) is none)
    })

    before = copy sketch
    if full_row is some(row) {
      first_full_rows.add(row)
      expect sketch.insert("b", 2) fails Overflow {}
      expect sketch == before
    } else {
      expect sketch.insert("b", 2) succeeds
    }
  }

  expect first_full_rows.size == 4
}
