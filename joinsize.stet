// Signed frequency sketches that estimate the size of a join, under insertions and deletions.
//
// This file has the public calls. Its parts, in sketch/, have their errors, their private helpers,
// saving, and the definitions that their claims use. Laws about several calls are in proved.stet.

pub module

must not panic

part sketch/errors, sketch/changing, sketch/estimating, sketch/saving, sketch/definitions

import bytes { Bytes }
import ./counters { Change, Row }
import ./counts { Counts }
import ./estimates
import ./hashing { Fingerprint, KeyHash, RowHash }
import ./keys { Candidate, key_effect }
import ./margins
import ./rest { Released, Rest }

// Either `:about(interval)` or `:indistinguishable_from_zero(interval)`.
pub type Estimate = estimates.Estimate

// A `value` and its `margin`, with the methods `low`, `high` and `has`.
pub type Interval = estimates.Interval

// A key that's `:bytes(list)`, which includes text, or `:number(n)`.
pub type AnyKey = keys.AnyKey

// The least chance that the true answer is within an estimate's margin.
pub type Confidence = F64 where 0.0 < it < 1.0

pub const default_confidence: Confidence = 0.99

// A number of rows or of buckets. The limit is the most buckets that the hash can spread keys over.
pub type Dimension = Int where 1 <= it <= 1 << 32

// A margin as a share of the largest that a join could be.
pub type Fraction = F64 where 0.0 < it <= 1.0

// How many copies of a key to insert or delete.
pub type Count = Int where it >= 0

// What two sketches must have in common to be compared. A sketch takes 8 bytes for each bucket in
// each row, which is 288 KiB by default.
pub data Shape { seed: u64, rows: Dimension = default_rows, buckets: Dimension = 4096 }

const default_rows = 9

// Returns the shape with the fewest buckets for which a join's margin is at most `fraction` times
// sqrt(A * B), where A and B are the two estimated self-join sizes. Returns none if that takes more
// buckets than a row can have. Where some number of buckets meets the margin exactly, rounding
// decides between it and the next.
pub fn Shape.for_margin(
  seed: u64,
  fraction: Fraction,
  confidence: Confidence = default_confidence,
  rows: Dimension = default_rows,
) -> Shape? {
  claim if result is some(shape) { shape.seed == seed and shape.rows == rows }

  needed = try margins.buckets_needed(rows, fraction, join_risk(confidence)).to_int()
  Shape { seed, rows, buckets: try Dimension.of(needed) }
}

pub Shape is Bytes

Shape is Shown {
  fn text(self) -> Text { "seed {@seed} and {@rows} x {@buckets} counters" }
}

// A summary of how often each key occurs in a stream.
pub type Sketch {
  pub readonly shape: Shape,
  // The number of keys inserted, less the number deleted.
  pub readonly total: Int,
  internal readonly key_hash: KeyHash,
  internal readonly rows: List<Row>,
  // The counts that are kept outside the rows. They go by whole keys, since fingerprints can
  // collide.
  internal readonly tracked: Counts,
}
  claim @rows.size == @shape.rows
  claim every row in @rows { row.counters.size == @shape.buckets }

  // So sketches with the same shape send each key to the same counters.
  claim @key_hash == KeyHash.new(@shape.seed)
  claim every at, row in @rows { row.hash == RowHash.new(@shape.seed, at) }

pub Sketch is Equal

// Returns the sketch of an empty stream.
pub fn Sketch.new(shape: Shape) -> Sketch {
  claim result.shape == shape and result.total == 0 and result.tracked.is_empty()
  claim every row in result.rows { row.counters.all(counter => counter == 0) }

  rows = List.filled_by(shape.rows, row => {
    Row { hash: RowHash.new(shape.seed, row), counters: List.filled(shape.buckets, 0) }
  })

  Sketch { shape, total: 0, key_hash: KeyHash.new(shape.seed), rows, tracked: Map() }
}

// Returns one row's counters, with one for each bucket.
pub fn Sketch.counters(self, row: Size) -> [Int] {
  require row < @shape.rows

  claim result == @rows[row].counters

  @rows[row].counters
}

// Inserts a key that's text or bytes.
pub fn Sketch.insert(edit self, key: [u8], count: Count = 1) fails Overflow {
  claim @is_updated_from(old self, :bytes(key), count, succeeds)

  @update_bytes(key, count)
}

// Deletes a key that's text or bytes. A sketch can't tell whether the key was ever inserted, and if
// it wasn't, its frequency becomes negative.
pub fn Sketch.delete(edit self, key: [u8], count: Count = 1) fails Overflow {
  claim @is_updated_from(old self, :bytes(key), -count, succeeds)

  @update_bytes(key, -count)
}

// Inserts a key that's a number. The number 42 and the text "42" are different keys.
pub fn Sketch.insert_int(edit self, key: Int, count: Count = 1) fails Overflow {
  claim @is_updated_from(old self, :number(key), count, succeeds)

  @update_int(key, count)
}

// Deletes a key that's a number, as `delete` does one that's text.
pub fn Sketch.delete_int(edit self, key: Int, count: Count = 1) fails Overflow {
  claim @is_updated_from(old self, :number(key), -count, succeeds)

  @update_int(key, -count)
}

// Starts to count a key that's text or bytes exactly, outside the counters. `frequency` is its
// frequency so far, and that many copies leave the counters. It's taken on trust, and a wrong one
// gives wrong answers until the key is released or given another, which replaces its count. With no
// frequency, an untracked key starts at 0, and nothing changes for one that's already tracked.
//
// The margins hold if the key was chosen without reading any sketch that has this one's seed.
pub fn Sketch.track(edit self, key: [u8], frequency: Int? = none) fails Overflow {
  claim @is_tracking_from(old self, :bytes(key), frequency, succeeds)

  @track_key(:bytes(key), frequency)
}

// Tracks a key that's a number, as `track` does one that's text.
pub fn Sketch.track_int(edit self, key: Int, frequency: Int? = none) fails Overflow {
  claim @is_tracking_from(old self, :number(key), frequency, succeeds)

  @track_key(:number(key), frequency)
}

// Stops tracking a key that's text or bytes, and puts its count back into the counters. It does
// nothing if the key isn't tracked.
pub fn Sketch.release(edit self, key: [u8]) fails Overflow {
  claim @is_released_from(old self, :bytes(key), succeeds)

  @release_key(:bytes(key))
}

// Releases a key that's a number, as `release` does one that's text.
pub fn Sketch.release_int(edit self, key: Int) fails Overflow {
  claim @is_released_from(old self, :number(key), succeeds)

  @release_key(:number(key))
}

pub data TrackedKey { key: AnyKey, count: Int }

// Lists the tracked keys: numbers from the lowest up, and then text and bytes in their bytes'
// order.
pub fn Sketch.tracked_keys(self) -> List<TrackedKey> {
  claim result.size == @tracked.size and result.all_distinct(each => each.key)
  claim every each in result { @tracked.get(each.key) == each.count }
  claim every key, _ in @tracked { result.any(each => each.key == key) }

  var listed = @tracked.entry_list().map(entry => TrackedKey { key: entry.key, count: entry.value })
  listed.sort_by(each => each.key.rank())
  listed
}

// Adds another sketch's stream to this one's, so that a table can be sketched in parts. Both have
// to track the same keys.
pub fn Sketch.merge(edit self, other: Sketch) fails Mismatch | TrackingMismatch | Overflow {
  spec has_same_keys = counts.have_same_keys(old @tracked, other.tracked)

  claim (fails Mismatch) == (old @shape != other.shape)
  claim (fails TrackingMismatch) == (old @shape == other.shape and not has_same_keys)
  claim if fails TrackingMismatch { key } { @tracked.has(key) != other.tracked.has(key) }
  claim succeeds
    == (old @shape == other.shape and has_same_keys and (old self).has_room_for_all(other))
  claim if succeeds { @is_sum_of(old self, other) } else { self == old self }

  @check_matches(other)
  @check_tracks_same_keys(other)
  total = @total.checked_add(other.total) else fail Overflow {}
  tracked = counts.sum(@tracked, other.tracked) else fail Overflow {}
  for at, row in @rows {
    if not row.can_add(other.rows[at]) { fail Overflow {} }
  }

  for at in 0..@rows.size { @rows[at].add(other.rows[at]) }
  @tracked = tracked
  @total = total
}

// Returns the sketch that the same calls would have made at a smaller size, with the same seed. The
// new number of buckets has to divide the old, since a counter can't be split between two.
pub fn Sketch.shrunk_to(self, rows: Dimension, buckets: Dimension) -> Sketch fails CannotShrink {
  spec asked = Shape { ..@shape, rows, buckets }
  spec is_larger = rows > @shape.rows or buckets > @shape.buckets
  spec divides = @shape.buckets % buckets == 0

  claim succeeds
    == (not is_larger
      and divides
      and every row in @rows[..rows] { counters.can_fold(row, buckets) })
  claim if fails CannotShrink { ours, wanted, reason } {
    ours == @shape
      and wanted == asked
      and (reason is :larger) == is_larger
      and (reason is :not_a_divisor) == (not is_larger and not divides)
  }

  claim if succeeds { result.shape == asked and result.total == @total }
  claim if succeeds { identical(result.tracked, @tracked) }
  claim if succeeds {
    every at, row in result.rows { counters.is_folded(@rows[at], row) }
  }

  claim if asked == @shape { succeeds and result == self }

  (ours, wanted) = (@shape, Shape { seed: @shape.seed, rows, buckets })
  if rows > ours.rows or buckets > ours.buckets {
    fail CannotShrink { ours, wanted, reason: :larger }
  }

  if ours.buckets % buckets != 0 { fail CannotShrink { ours, wanted, reason: :not_a_divisor } }

  // A row's hash depends on its position, so it's the first rows that are kept.
  var kept = List<Row>()
  for row in @rows[..rows] {
    kept.push(row.folded(buckets) else fail CannotShrink { ours, wanted, reason: :overflow })
  }

  Sketch { shape: wanted, total: @total, key_hash: @key_hash, rows: kept, tracked: @tracked }
}

// Estimates how many pairs the two streams would form on equal keys, which is the sum over the keys
// of one frequency times the other. Keys that both sides track contribute exactly, and one that
// only one side tracks is treated as if released.
pub fn Sketch.join_size(
  self,
  other: Sketch,
  confidence: Confidence = default_confidence,
) -> Estimate fails Mismatch {
  claim fails == (@shape != other.shape)
  claim if succeeds { @is_join_size_with(other, confidence, result) }

  @check_matches(other)
  error = @shape.relative_error(join_risk(confidence))
  (ours, theirs) = (@rest_beside(other), other.rest_beside(self))
  scale = (ours.median_sum(ours, :product) * theirs.median_sum(theirs, :product)).sqrt()
  size = counts.plus_products(ours.median_sum(theirs, :product), @tracked, other.tracked)
  estimates.label(size, margins.margin(scale, error))
}

// Estimates how many pairs the stream would form with itself, which is the sum of its squared
// frequencies. Tracked keys contribute exactly.
pub fn Sketch.self_join_size(self, confidence: Confidence = default_confidence) -> Estimate {
  spec median = @plain_join_spec(self)

  claim result.is_labeled_correctly()
  claim result.reports(
    counts.plus_products(median, @tracked, @tracked),
    margins.margin(median, @relative_error_spec(1.0 - confidence)),
  )
  claim if @tracked.is_empty() { identical(result.interval().value, median) }

  error = @shape.relative_error(1.0 - confidence)
  size = @untracked_self_join()
  estimates.label(counts.plus_products(size, @tracked, @tracked), margins.margin(size, error))
}

// Estimates the self-join size divided by the total, which is how often the key of a randomly
// chosen item occurs. It's 1 if no key repeats, and the total if there's only one key. Returns none
// unless the total is positive. If a key's frequency is negative, which a sketch can't tell, the
// ratio is still estimated but has no such meaning.
pub fn Sketch.skew(self, confidence: Confidence = default_confidence) -> Estimate? {
  claim (result is none) == (@total <= 0)
  claim if result is some(estimate) { estimate.is_labeled_correctly() }
  claim if result is some(estimate) {
    Interval { value, margin } = @self_join_size(confidence).interval()
    estimate.reports(value / F64(@total), margin / F64(@total))
  }

  if @total <= 0 { return none }
  pairs = @self_join_size(confidence).interval()
  estimates.label(pairs.value / F64(@total), pairs.margin / F64(@total))
}

// Estimates the Euclidean distance between the two streams' frequencies. What they have in common
// cancels exactly, so the margin depends on the distance and not on how large the streams are. Keys
// that are tracked are treated as in `join_size`.
pub fn Sketch.distance(self, other: Sketch, confidence: Confidence = default_confidence) -> Estimate
    fails Mismatch {
  claim fails == (@shape != other.shape)
  claim if succeeds { @is_distance_from(other, confidence, result) }

  @check_matches(other)
  error = @shape.relative_error(1.0 - confidence)
  square = @rest_beside(other).median_sum(other.rest_beside(self), :squared_difference)
  whole = counts.plus_squared_differences(square, @tracked, other.tracked)
  estimates.label(whole.sqrt(), margins.partial_root_margin(whole, square, error))
}

// Estimates the frequency of a key that's text or bytes. A tracked key's is its count, with no
// margin.
pub fn Sketch.frequency(self, key: [u8], confidence: Confidence = default_confidence) -> Estimate {
  claim @is_frequency_of(:bytes(key), confidence, result)

  @frequency_of(:bytes(key), confidence)
}

// Estimates the frequency of a key that's a number.
pub fn Sketch.frequency_int(
  self,
  key: Int,
  confidence: Confidence = default_confidence,
) -> Estimate {
  claim @is_frequency_of(:number(key), confidence, result)

  @frequency_of(:number(key), confidence)
}

// A candidate whose frequency is distinguishable from zero.
pub data HotKey<K> { key: K, estimate: Estimate }

// Returns the untracked candidates whose frequency is distinguishable from zero, each once. The
// largest comes first, ignoring sign, and ties keep the order given. The candidates can be text,
// bytes or Ints.
//
// To choose keys to track, search a second sketch of the stream, with another seed. Tracking the
// keys that are found here can break the margins of any sketch that has this one's seed.
pub fn Sketch.hot_keys<K: Candidate + Copy>(
  self,
  candidates: [K],
  confidence: Confidence = default_confidence,
) -> List<HotKey<K>> {
  claim every each in result {
    not @tracked.has(each.key.any_key())
      and each.estimate is :about(_)
      and @is_frequency_of(each.key.any_key(), confidence, each.estimate)
  }

  claim every candidate in candidates {
    key = candidate.any_key()
    if @is_hot(key, confidence) { result.any(each => each.key.any_key() == key) }
  }

  claim result.all_distinct(each => each.key.any_key())

  // This reads every counter, so it's only worked out once.
  margin = @frequency_margin(confidence)
  var hot = List<HotKey<K>>(), found = Set<AnyKey>()
  for done, candidate in candidates {
    invariant every key in found { hot.any(each => each.key.any_key() == key) }
    invariant every each in hot { found.has(each.key.any_key()) }
    invariant hot.all_distinct(each => each.key.any_key())
    invariant every seen in candidates[..done] {
      if @is_hot(seen.any_key(), confidence) { found.has(seen.any_key()) }
    }

    key = candidate.any_key()
    if @tracked.has(key) or found.has(key) { continue }
    estimate = estimates.label(@median_counter(key), margin)
    if estimate is :about(_) {
      found.add(key)
      hot.push(HotKey { key: candidate, estimate })
    }
  }

  hot.sort_by(each => -each.estimate.interval().value.abs())
  hot
}
