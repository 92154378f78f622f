// The rows of counters, and the arithmetic on them.

import math
import ./hashing { Buckets, Fingerprint, RowHash, Slot }

// How much a key's frequency rises or falls. The lowest Int is left out, as it can't be negated.
pub type Change = Int where it > Int.min_value()

// The difference between two Ints, which is how far tracking a key can move its counters.
pub type WideChange = i128 where -(1 << 64) < it < 1 << 64

pub data Row { hash: RowHash, counters: List<Int> } where 1 <= counters.size <= 1 << 32

pub inline fn Row.slot(self, key: Fingerprint) -> Slot { @hash.slot(key, @counters.size) }

// Changes a key's counter in every row. If one would overflow, it returns false and changes none.
pub fn add_key(edit rows: [Row], key: Fingerprint, change: Change) -> Bool {
  claim result == every row in old rows { has_room(row, key, change) }
  claim every at, row in rows {
    is_moved(old rows[at], row, key, if result { change } else { 0 })
  }

  // Checking all the rows first would hash the key twice, and take nearly twice as long. Overflow
  // is rare, so the rows that were done are put back instead, before the caller can see them.
  for at in 0..rows.size {
    slot = rows[at].slot(key)
    moved = rows[at].counters[slot.bucket].checked_add(slot.sign * change) else {
      take_back(edit rows[..at], key, change)
      return false
    }

    rows[at].counters[slot.bucket] = moved
  }

  true
}

fn take_back(edit rows: [Row], key: Fingerprint, change: Change) {
  proved require every row in rows { has_room(row, key, -change) }

  claim every at, row in rows { is_moved(old rows[at], row, key, -change) }

  for at in 0..rows.size {
    slot = rows[at].slot(key)
    rows[at].counters[slot.bucket] -= slot.sign * change
  }
}

// Does what `add_key` does, for a change that may not fit in an Int though its result does. It's
// kept apart so that insertions don't pay for the wider arithmetic.
pub fn add_key_wide(edit rows: [Row], key: Fingerprint, change: WideChange) -> Bool {
  claim result == every row in old rows { has_room(row, key, change) }
  claim every at, row in rows {
    is_moved(old rows[at], row, key, if result { change } else { 0 })
  }

  if rows.any(row => Int.of(row.moved_counter(key, change)) is none) { return false }
  for at in 0..rows.size {
    bucket = rows[at].slot(key).bucket
    rows[at].counters[bucket] = Int(rows[at].moved_counter(key, change))
  }

  true
}

fn Row.moved_counter(self, key: Fingerprint, change: WideChange) -> i128 {
  slot = @slot(key)
  @counters[slot.bucket] + slot.sign * change
}

pub fn Row.can_add(self, other: Row) -> Bool {
  proved require lines_up(self, other)

  claim result == every at, counter in @counters { fits(counter + other.counters[at]) }

  for at, counter in @counters {
    if counter.checked_add(other.counters[at]) is none { return false }
  }

  true
}

pub fn Row.add(edit self, other: Row) {
  proved require lines_up(self, other) and @can_add(other)

  claim is_sum(old self, other, self)

  for at in 0..@counters.size { @counters[at] += other.counters[at] }
}

// Returns the row that the same keys would have made with fewer buckets, or none if a counter
// wouldn't fit. The buckets split the hash's range in order, so each new one is a run of old ones.
pub fn Row.folded(self, buckets: Buckets) -> Row? {
  proved require @counters.size % buckets == 0

  claim (result is not none) == can_fold(self, buckets)
  claim if result is some(row) { row.counters.size == buckets and is_folded(self, row) }

  width = @counters.size / buckets
  var counters = List<Int>()
  for bucket in 0..buckets {
    invariant counters.size == bucket
    invariant every done, counter in counters { counter == run_sum(self, buckets, done) }

    // A run can pass an Int's range partway, and still end inside it.
    run = @counters[bucket * width..(bucket + 1) * width]
    sum = run.sum(counter => i128(counter))
    prove sum == run_sum(self, buckets, bucket)
    counters.push(try Int.of(sum))
  }

  Row { hash: @hash, counters }
}

// This row's estimate of a key's frequency. The lowest counter's negation doesn't fit in an Int.
pub fn Row.signed_counter(self, key: Fingerprint) -> F64 {
  slot = @slot(key)
  F64(i128(@counters[slot.bucket]) * slot.sign)
}

// These sums are floats, because they can pass even an i128's range. They're exact while the
// products add up to less than 2^53, and beyond that their rounding is far below any margin.
pub fn Row.sum_of_products(self, other: Row) -> F64 {
  proved require lines_up(self, other)

  math.sum_of_pairs(@counters, other.counters, (ours, theirs) => F64(ours) * F64(theirs))
}

// It subtracts before it rounds, so that a small difference between huge counters isn't lost.
pub fn Row.sum_of_squared_differences(self, other: Row) -> F64 {
  proved require lines_up(self, other)

  math.sum_of_pairs(@counters, other.counters, (ours, theirs) => {
    difference = F64(i128(ours) - theirs)
    difference * difference
  })
}

// The claims are written in terms of these definitions. Their arithmetic is exact.

pub spec fn fits(n: Int) -> Bool { Int.min_value() <= n <= Int.max_value() }

// Whether two rows send each key to the same counter. Each method here that reads two rows requires
// this, so code that calls them can't leave out the check for a mismatch. Code that reads
// `counters` directly isn't covered.
pub spec fn lines_up(ours: Row, theirs: Row) -> Bool {
  ours.hash == theirs.hash and ours.counters.size == theirs.counters.size
}

// The claims don't call `Row.slot`, so that a slip there can't change them too.
pub spec fn slot_in(row: Row, key: Fingerprint) -> Slot { row.hash.slot(key, row.counters.size) }

// What some copies of the key with this fingerprint add to one counter.
pub spec fn effect(row: Row, bucket: Int, key: Fingerprint, copies: Int) -> Int {
  slot = slot_in(row, key)
  if slot.bucket == bucket { slot.sign * copies } else { 0 }
}

pub spec fn has_room(row: Row, key: Fingerprint, change: Int) -> Bool {
  slot = slot_in(row, key)
  fits(row.counters[slot.bucket] + slot.sign * change)
}

// Whether the key's counter has moved by the change times its sign, and all else is as it was.
pub spec fn is_moved(before: Row, after: Row, key: Fingerprint, change: Int) -> Bool {
  slot = slot_in(before, key)
  after.hash == before.hash
    and after.counters.size == before.counters.size
    and every bucket, counter in after.counters {
      counter
        == before.counters[bucket] + if bucket == slot.bucket { slot.sign * change } else { 0 }
    }
}

pub spec fn is_sum(before: Row, other: Row, after: Row) -> Bool {
  after.hash == before.hash
    and after.counters.size == before.counters.size
    and every at, counter in after.counters { counter == before.counters[at] + other.counters[at] }
}

// What one bucket gathers when the row is cut down to this many buckets.
pub spec fn run_sum(row: Row, buckets: Int, bucket: Int) -> Int {
  require 0 <= bucket < buckets and row.counters.size % buckets == 0

  width = row.counters.size / buckets
  row.counters[bucket * width..(bucket + 1) * width].sum()
}

pub spec fn can_fold(row: Row, buckets: Int) -> Bool {
  require buckets > 0 and row.counters.size % buckets == 0

  every bucket in 0..buckets { fits(run_sum(row, buckets, bucket)) }
}

pub spec fn is_folded(large: Row, small: Row) -> Bool {
  small.hash == large.hash
    and large.counters.size % small.counters.size == 0
    and every bucket, counter in small.counters {
      counter == run_sum(large, small.counters.size, bucket)
    }
}
