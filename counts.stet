// The tracked keys' counts, and the arithmetic on them.

import ./keys { AnyKey }

pub type Counts = Map<AnyKey, Int>

// Returns our counts of the keys that they don't track.
pub fn unshared(ours: Counts, theirs: Counts) -> Counts {
  ours.filter((key, _) => not theirs.has(key))
}

// Adds the counts key by key. Returns none if one would overflow.
pub fn sum(ours: Counts, theirs: Counts) -> Counts? {
  proved require every key, _ in ours { theirs.has(key) }

  var sums = Counts()
  for key, count in ours { sums[key] = try count.checked_add(theirs[key]) }
  sums
}
