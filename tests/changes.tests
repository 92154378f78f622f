// Inserting and deleting keys, up to the limits of 64 bits.

import joinsize { Overflow, Shape, Sketch }
import ./helpers { most, sketch_of, tiny }

test "a key moves one counter in each row, up or down by its count" (seed: u64, key: Text) {
  var sketch = tiny(seed)
  sketch.insert(key, 5)
  expect sketch.total == 5
  for row in 0..4 {
    expect sketch.counters(row).map(n => n.abs()).sorted() == [0, 0, 5]
  }
}

test "deleting in any order restores every counter" (seed: u64, keys: List<(Text, Int, u32)>) {
  var sketch = tiny(seed)
  sketch.insert("already there", 3)
  before = copy sketch
  for (text, number, count) in keys {
    sketch.insert(text, count)
    sketch.insert_int(number, count)
  }

  for (text, _, count) in keys { sketch.delete(text, count) }
  for (_, number, count) in reverse keys { sketch.delete_int(number, count) }
  expect sketch == before
}

test "a call with no count inserts or deletes one copy" (text: Text, number: Int) {
  var counted = tiny(1), plain = tiny(1)
  counted.insert(text, count: 1)
  counted.insert_int(number, count: 1)
  plain.insert(text)
  plain.insert_int(number)
  expect plain == counted
  plain.delete(text)
  plain.delete_int(number)
  expect plain == tiny(1)
}

test "a key can be deleted before it's inserted" {
  var sketch = tiny(1)
  sketch.delete("late")
  expect sketch.total == -1
  sketch.insert("late")
  expect sketch == tiny(1)
}

test "the total can reach its limit but not pass it" {
  var sketch = Sketch(Shape { seed: 1 })
  sketch.insert("a", most)
  before = copy sketch
  expect sketch.insert("b") fails Overflow {}
  expect sketch == before
  sketch.delete("a", most)
  expect sketch == Sketch(Shape { seed: 1 })
}

// The proofs stop short of this, since they count a deletion against the room as well. Each step
// takes a share of what it could, and 255 takes it all.
test "while no frequency is negative, only an insertion past the total's limit is refused" (
  seed: u64,
  steps: List<(u8, u8, Bool)>,
) {
  var sketch = tiny(seed), frequencies = [0; 8]
  for (choice, share, is_deletion) in steps {
    key = choice % 8
    available = if is_deletion { frequencies[key] } else { most - frequencies.sum() }
    count = Int(i128(available) * share / 255)
    if is_deletion { sketch.delete_int(key, count) } else { sketch.insert_int(key, count) }
    frequencies[key] += if is_deletion { -count } else { count }
  }

  sketch.insert("the rest", most - frequencies.sum())
  expect sketch.insert("one more") fails Overflow {}
  for key, count in frequencies { sketch.delete_int(key, count) }
  sketch.delete("the rest", most - frequencies.sum())
  expect sketch == tiny(seed)
}

test "with negative frequencies, a deletion can be refused until there's room for it" {
  var sketch = sketch_of([])
  sketch.insert("a", 5)
  sketch.delete("b", most)
  sketch.delete("c", 5)
  expect sketch.delete("a", 5) fails Overflow {}
  sketch.insert("c", 5)
  sketch.delete("a", 5)
  sketch.insert("b", most)
  expect sketch == sketch_of([])
}

// Over the seeds, each row gets to be the first that overflows.
test "an overflow in any row leaves all the rows as they were" {
  var first_full_rows = Set<Int>()
  for seed in 0..200 {
    var sketch = tiny(u64(seed)), probe = tiny(u64(seed))
    sketch.delete("a", most)
    probe.insert("b", 2)
    full_row = List.filled_by(4, row => row).find_where(row => {
      sums = List.filled_by(3, at => i128(sketch.counters(row)[at]) + probe.counters(row)[at])
      sums.any(sum => Int.of(sum) is none)
    })

    before = copy sketch
    if full_row is some(row) {
      first_full_rows.add(row)
      expect sketch.insert("b", 2) fails Overflow {}
      expect sketch == before
    } else {
      expect sketch.insert("b", 2) succeeds
    }
  }

  expect first_full_rows.size == 4
}
