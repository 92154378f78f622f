// Signed frequency sketches that estimate the size of a join, under insertions and deletions.

pub module

import ./counters { Change, Row }
import ./hashing { Fingerprint, KeyHash, RowHash }

// A number of rows or of buckets. The limit is the most buckets that the hash can spread keys over.
pub type Dimension = Int where 1 <= it <= 1 << 32

// How many copies of a key to insert or delete.
pub type Count = Int where it >= 0

// What two sketches must have in common to be compared. A sketch takes 8 bytes for each bucket in
// each row, which is 288 KiB by default.
pub data Shape { seed: u64, rows: Dimension = 9, buckets: Dimension = 4096 }

// A summary of how often each key occurs in a stream.
pub type Sketch {
  pub readonly shape: Shape,
  // The number of keys inserted, less the number deleted.
  pub readonly total: Int,
  internal readonly key_hash: KeyHash,
  internal readonly rows: List<Row>,
}
  claim @rows.size == @shape.rows
  claim every row in @rows { row.counters.size == @shape.buckets }

pub Sketch is Equal

// A counter or the total wouldn't have fit in an Int. The sketch is as it was.
pub data Overflow {}

Overflow is Shown {
  fn text(self) -> Text { "the change would overflow a counter of the sketch" }
}

// Returns the sketch of an empty stream.
pub fn Sketch.new(shape: Shape) -> Sketch {
  claim result.shape == shape and result.total == 0
  claim every row in result.rows { row.counters.all(counter => counter == 0) }

  rows = List.filled_by(shape.rows, row => {
    Row { hash: RowHash.new(shape.seed, row), counters: List.filled(shape.buckets, 0) }
  })

  Sketch { shape, total: 0, key_hash: KeyHash.new(shape.seed), rows }
}

// Returns one row's counters, with one for each bucket.
pub fn Sketch.counters(self, row: Size) -> [Int] {
  require row < @shape.rows

  @rows[row].counters
}

// Inserts a key that's text or bytes.
pub fn Sketch.insert(edit self, key: [u8], count: Count = 1) fails Overflow {
  claim @is_updated_from(old self, @key_hash.of_bytes(key), count, succeeds)

  @update(@key_hash.of_bytes(key), count)
}

// Deletes a key that's text or bytes. A sketch can't tell whether the key was ever inserted, and if
// it wasn't, its frequency becomes negative.
pub fn Sketch.delete(edit self, key: [u8], count: Count = 1) fails Overflow {
  claim @is_updated_from(old self, @key_hash.of_bytes(key), -count, succeeds)

  @update(@key_hash.of_bytes(key), -count)
}

// Inserts a key that's a number. The number 42 and the text "42" are different keys.
pub fn Sketch.insert_int(edit self, key: Int, count: Count = 1) fails Overflow {
  claim @is_updated_from(old self, @key_hash.of_int(key), count, succeeds)

  @update(@key_hash.of_int(key), count)
}

// Deletes a key that's a number, as `delete` does one that's text.
pub fn Sketch.delete_int(edit self, key: Int, count: Count = 1) fails Overflow {
  claim @is_updated_from(old self, @key_hash.of_int(key), -count, succeeds)

  @update(@key_hash.of_int(key), -count)
}

fn Sketch.update(edit self, key: Fingerprint, change: Change) fails Overflow {
  claim @is_updated_from(old self, key, change, succeeds)

  total = @total.checked_add(change) else fail Overflow {}
  if not counters.add_key(edit @rows, key, change) { fail Overflow {} }
  @total = total
}

// The claims are written in terms of these definitions.

// A change is made if and only if there's room for it, and one that's refused changes nothing.
spec fn Sketch.is_updated_from(
  self,
  before: Sketch,
  key: Fingerprint,
  change: Int,
  is_accepted: Bool,
) -> Bool {
  is_accepted == before.has_room(key, change)
    and if is_accepted { @is_moved_from(before, key, change) } else { self == before }
}

spec fn Sketch.has_room(self, key: Fingerprint, change: Int) -> Bool {
  counters.fits(@total + change) and every row in @rows { counters.has_room(row, key, change) }
}

spec fn Sketch.is_moved_from(self, before: Sketch, key: Fingerprint, change: Int) -> Bool {
  @shape == before.shape
    and @key_hash == before.key_hash
    and @total == before.total + change
    and every at, row in @rows { counters.is_moved(before.rows[at], row, key, change) }
}
