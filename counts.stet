// The tracked keys' counts, and the arithmetic on them.

import math { ExactSum }
import ./counters { fits }
import ./keys { AnyKey }

pub type Counts = Map<AnyKey, Int>

// Returns our counts of the keys that they don't track.
pub fn unshared(ours: Counts, theirs: Counts) -> Counts {
  claim every key: AnyKey {
    result.get(key) == if theirs.has(key) { none } else { ours.get(key) }
  }

  ours.filter((key, _) => not theirs.has(key))
}

// Adds the counts key by key. Returns none if one would overflow.
pub fn sum(ours: Counts, theirs: Counts) -> Counts? {
  proved require every key, _ in ours { theirs.has(key) }

  claim (result is not none) == can_add(ours, theirs)
  claim if result is some(sums) { is_sum(ours, theirs, sums) }

  var sums = Counts()
  for key, count in ours { sums[key] = try count.checked_add(theirs[key]) }
  sums
}

// Adds the exact part of a join to the estimate of the rest. The products can pass an i128's range
// and still cancel, and no margin covers them, so only the whole answer is rounded.
pub fn plus_products(rest: F64, ours: Counts, theirs: Counts) -> F64 {
  plus_shared(rest, ours, theirs, (our_count, their_count) => (i128(our_count), i128(their_count)))
}

// The same for the square of a distance.
pub fn plus_squared_differences(rest: F64, ours: Counts, theirs: Counts) -> F64 {
  plus_shared(rest, ours, theirs, (our_count, their_count) => {
    difference = i128(our_count) - their_count
    (difference, difference)
  })
}

// Adds the product of two factors for each key that both sides track.
fn plus_shared(
  rest: F64,
  ours: Counts,
  theirs: Counts,
  factors: fn(Int, Int) -> (i128, i128),
) -> F64 {
  claim if ours.is_empty() or theirs.is_empty() { identical(result, rest) }

  if ours.is_empty() or theirs.is_empty() { return rest }
  var whole = ExactSum()
  whole.add(rest)
  for key, our_count in ours {
    their_count = theirs.get(key) else continue
    (left, right) = factors(our_count, their_count)
    for left_part in split(left) {
      for right_part in split(right) { whole.add_product(left_part, right_part) }
    }
  }

  whole.value()
}

// Two floats that add up to the number, which is exact for one of up to 85 bits.
fn split(number: i128) -> [F64; 2] {
  [F64(number >> 32) * F64(1 << 32), F64(number & 0xffff_ffff)]
}

// The claims are written in terms of these definitions. Their arithmetic is exact.

// A key that isn't tracked has no copies outside the counters.
pub spec fn count_in(tracked: Counts, key: AnyKey) -> Int { tracked.get(key) else 0 }

pub spec fn have_same_keys(ours: Counts, theirs: Counts) -> Bool {
  (every key, _ in ours { theirs.has(key) }) and every key, _ in theirs { ours.has(key) }
}

// Whether every other key has the count that it had, or still has none.
pub spec fn only_differ_at(before: Counts, after: Counts, key: AnyKey) -> Bool {
  every other: AnyKey { other == key or after.get(other) == before.get(other) }
}

pub spec fn can_add(ours: Counts, theirs: Counts) -> Bool {
  every key, count in ours { fits(count + (theirs.get(key) else 0)) }
}

pub spec fn is_sum(ours: Counts, theirs: Counts, sums: Counts) -> Bool {
  have_same_keys(ours, sums)
    and every key, count in sums { count == (ours.get(key) else 0) + (theirs.get(key) else 0) }
}
