// Signed frequency sketches that estimate the size of a join, under insertions and deletions.

pub module

must not panic

import bytes { Bytes }
import ./counters { Change, Row }
import ./counts { Counts }
import ./estimates
import ./hashing { Fingerprint, KeyHash, RowHash }
import ./keys { Candidate }
import ./margins
import ./rest { Released, Rest }

// Either `:about(interval)` or `:indistinguishable_from_zero(interval)`.
pub type Estimate = estimates.Estimate

// A `value` and its `margin`, with the methods `low`, `high` and `has`.
pub type Interval = estimates.Interval

// A key that's `:bytes(list)`, which includes text, or `:number(n)`.
pub type AnyKey = keys.AnyKey

// The least chance that the true answer is within an estimate's margin.
pub type Confidence = F64 where 0.0 < it < 1.0

pub const default_confidence: Confidence = 0.99

// A number of rows or of buckets. The limit is the most buckets that the hash can spread keys over.
pub type Dimension = Int where 1 <= it <= 1 << 32

// A margin as a share of the largest that a join could be.
pub type Fraction = F64 where 0.0 < it <= 1.0

// How many copies of a key to insert or delete.
pub type Count = Int where it >= 0

// What two sketches must have in common to be compared. A sketch takes 8 bytes for each bucket in
// each row, which is 288 KiB by default.
pub data Shape { seed: u64, rows: Dimension = default_rows, buckets: Dimension = 4096 }

const default_rows = 9

// Returns the shape with the fewest buckets for which a join's margin is at most `fraction` times
// sqrt(A * B), where A and B are the two estimated self-join sizes. Returns none if that takes more
// buckets than a row can have. Where some number of buckets meets the margin exactly, rounding
// decides between it and the next.
pub fn Shape.for_margin(
  seed: u64,
  fraction: Fraction,
  confidence: Confidence = default_confidence,
  rows: Dimension = default_rows,
) -> Shape? {
  claim if result is some(shape) { shape.seed == seed and shape.rows == rows }

  needed = try margins.buckets_needed(rows, fraction, join_risk(confidence)).to_int()
  Shape { seed, rows, buckets: try Dimension.of(needed) }
}

pub Shape is Bytes

Shape is Shown {
  fn text(self) -> Text { "seed {@seed} and {@rows} x {@buckets} counters" }
}

// A summary of how often each key occurs in a stream.
pub type Sketch {
  pub readonly shape: Shape,
  // The number of keys inserted, less the number deleted.
  pub readonly total: Int,
  internal readonly key_hash: KeyHash,
  internal readonly rows: List<Row>,
  // The counts that are kept outside the rows. They go by whole keys, since fingerprints can
  // collide.
  internal readonly tracked: Counts,
}
  claim @rows.size == @shape.rows
  claim every row in @rows { row.counters.size == @shape.buckets }

  // So sketches with the same shape send each key to the same counters.
  claim @key_hash == KeyHash.new(@shape.seed)
  claim every at, row in @rows { row.hash == RowHash.new(@shape.seed, at) }

pub Sketch is Equal

// A counter, a tracked key's count or the total wouldn't have fit in an Int. The sketch is as it
// was.
pub data Overflow {}

Overflow is Shown {
  fn text(self) -> Text { "the change would overflow a counter of the sketch" }
}

// The two sketches don't send a key to the same counters, so comparing them would mean nothing.
pub data Mismatch { ours: Shape, theirs: Shape }

Mismatch is Shown {
  fn text(self) -> Text {
    "the sketches don't match: one has {@ours}, and the other {@theirs}"
  }
}

// Only one of the two sketches tracks this key, so they can't be merged. Neither has changed.
pub data TrackingMismatch { key: AnyKey }

TrackingMismatch is Shown {
  fn text(self) -> Text {
    "the sketches can't be merged: only one tracks the key {@key}"
  }
}

// A sketch that has the shape `ours` can't be shrunk to the shape `wanted`.
pub data CannotShrink { ours: Shape, wanted: Shape, reason: ShrinkObstacle }

pub table ShrinkObstacle | description: Str {
  larger                 | "it can't gain rows or buckets"
  not_a_divisor          | "the new number of buckets has to divide the old"
  overflow               | "a counter would overflow"
}

CannotShrink is Shown {
  fn text(self) -> Text {
    "a sketch of {@ours.rows} x {@ours.buckets} counters can't be shrunk to {@wanted.rows} x {@wanted.buckets}: {@reason.description}"
  }
}

// Returns the sketch of an empty stream.
pub fn Sketch.new(shape: Shape) -> Sketch {
  claim result.shape == shape and result.total == 0 and result.tracked.is_empty()
  claim every row in result.rows { row.counters.all(counter => counter == 0) }

  rows = List.filled_by(shape.rows, row => {
    Row { hash: RowHash.new(shape.seed, row), counters: List.filled(shape.buckets, 0) }
  })

  Sketch { shape, total: 0, key_hash: KeyHash.new(shape.seed), rows, tracked: Map() }
}

// Returns one row's counters, with one for each bucket.
pub fn Sketch.counters(self, row: Size) -> [Int] {
  require row < @shape.rows

  claim result == @rows[row].counters

  @rows[row].counters
}

// Inserts a key that's text or bytes.
pub fn Sketch.insert(edit self, key: [u8], count: Count = 1) fails Overflow {
  claim @is_updated_from(old self, :bytes(key), count, succeeds)

  @update_bytes(key, count)
}

// Deletes a key that's text or bytes. A sketch can't tell whether the key was ever inserted, and if
// it wasn't, its frequency becomes negative.
pub fn Sketch.delete(edit self, key: [u8], count: Count = 1) fails Overflow {
  claim @is_updated_from(old self, :bytes(key), -count, succeeds)

  @update_bytes(key, -count)
}

// Inserts a key that's a number. The number 42 and the text "42" are different keys.
pub fn Sketch.insert_int(edit self, key: Int, count: Count = 1) fails Overflow {
  claim @is_updated_from(old self, :number(key), count, succeeds)

  @update_int(key, count)
}

// Deletes a key that's a number, as `delete` does one that's text.
pub fn Sketch.delete_int(edit self, key: Int, count: Count = 1) fails Overflow {
  claim @is_updated_from(old self, :number(key), -count, succeeds)

  @update_int(key, -count)
}

// In these two, a sketch that tracks nothing doesn't pay to make an AnyKey and look it up.
fn Sketch.update_bytes(edit self, key: [u8], change: Change) fails Overflow {
  claim @is_updated_from(old self, :bytes(key), change, succeeds)

  if @tracked.is_empty() {
    @update_counters(@key_hash.of_bytes(key), change)
  } else {
    @update(:bytes(key), change)
  }
}

fn Sketch.update_int(edit self, key: Int, change: Change) fails Overflow {
  claim @is_updated_from(old self, :number(key), change, succeeds)

  if @tracked.is_empty() {
    @update_counters(@key_hash.of_int(key), change)
  } else {
    @update(:number(key), change)
  }
}

fn Sketch.update(edit self, key: AnyKey, change: Change) fails Overflow {
  claim @is_updated_from(old self, key, change, succeeds)

  edit count = @tracked.get(key) else return @update_counters(key.fingerprint(@key_hash), change)
  total = @total.checked_add(change) else fail Overflow {}
  count = count.checked_add(change) else fail Overflow {}
  @total = total
}

fn Sketch.update_counters(edit self, key: Fingerprint, change: Change) fails Overflow {
  claim succeeds == (counters.fits(old @total + change) and (old self).rows_have_room(key, change))
  claim if succeeds {
    @total == old @total + change and @has_rows_moved_from(old self, key, change)
  } else {
    self == old self
  }

  claim identical(@tracked, old @tracked)

  total = @total.checked_add(change) else fail Overflow {}
  if not counters.add_key(edit @rows, key, change) { fail Overflow {} }
  @total = total
}

// Starts to count a key that's text or bytes exactly, outside the counters. `frequency` is its
// frequency so far, and that many copies leave the counters. It's taken on trust, and a wrong one
// gives wrong answers until the key is released or given another, which replaces its count. With no
// frequency, an untracked key starts at 0, and nothing changes for one that's already tracked.
//
// The margins hold if the key was chosen without reading any sketch that has this one's seed.
pub fn Sketch.track(edit self, key: [u8], frequency: Int? = none) fails Overflow {
  claim @is_tracking_from(old self, :bytes(key), frequency, succeeds)

  @track_key(:bytes(key), frequency)
}

// Tracks a key that's a number, as `track` does one that's text.
pub fn Sketch.track_int(edit self, key: Int, frequency: Int? = none) fails Overflow {
  claim @is_tracking_from(old self, :number(key), frequency, succeeds)

  @track_key(:number(key), frequency)
}

// Stops tracking a key that's text or bytes, and puts its count back into the counters. It does
// nothing if the key isn't tracked.
pub fn Sketch.release(edit self, key: [u8]) fails Overflow {
  claim @is_recounted_from(old self, :bytes(key), none, succeeds)

  @release_key(:bytes(key))
}

// Releases a key that's a number, as `release` does one that's text.
pub fn Sketch.release_int(edit self, key: Int) fails Overflow {
  claim @is_recounted_from(old self, :number(key), none, succeeds)

  @release_key(:number(key))
}

fn Sketch.track_key(edit self, take key: AnyKey, frequency: Int?) fails Overflow {
  claim @is_tracking_from(old self, old key, frequency, succeeds)

  if frequency is none and @tracked.has(key) { return }
  count = frequency else 0
  change = i128(@tracked.get(key) else 0) - count
  if not counters.add_key_wide(edit @rows, key.fingerprint(@key_hash), change) { fail Overflow {} }
  @tracked[key] = count
}

fn Sketch.release_key(edit self, key: AnyKey) fails Overflow {
  claim @is_recounted_from(old self, key, none, succeeds)

  count = @tracked.get(key) else return
  if not counters.add_key_wide(edit @rows, key.fingerprint(@key_hash), count) { fail Overflow {} }
  @tracked.swap_remove(key)
}

pub data TrackedKey { key: AnyKey, count: Int }

// Lists the tracked keys: numbers from the lowest up, and then text and bytes in their bytes'
// order.
pub fn Sketch.tracked_keys(self) -> List<TrackedKey> {
  claim result.size == @tracked.size and result.all_distinct(each => each.key)
  claim every each in result { @tracked.get(each.key) == each.count }
  claim every key, _ in @tracked { result.any(each => each.key == key) }

  var listed = @tracked.entry_list().map(entry => TrackedKey { key: entry.key, count: entry.value })
  listed.sort_by(each => each.key.rank())
  listed
}

// Adds another sketch's stream to this one's, so that a table can be sketched in parts. Both have
// to track the same keys.
pub fn Sketch.merge(edit self, other: Sketch) fails Mismatch | TrackingMismatch | Overflow {
  spec has_same_keys = counts.have_same_keys(old @tracked, other.tracked)

  claim (fails Mismatch) == (old @shape != other.shape)
  claim (fails TrackingMismatch) == (old @shape == other.shape and not has_same_keys)
  claim if fails TrackingMismatch { key } { @tracked.has(key) != other.tracked.has(key) }
  claim succeeds
    == (old @shape == other.shape and has_same_keys and (old self).has_room_for_all(other))
  claim if succeeds { @is_sum_of(old self, other) } else { self == old self }

  @check_matches(other)
  @check_tracks_same_keys(other)
  total = @total.checked_add(other.total) else fail Overflow {}
  tracked = counts.sum(@tracked, other.tracked) else fail Overflow {}
  for at, row in @rows {
    if not row.can_add(other.rows[at]) { fail Overflow {} }
  }

  for at in 0..@rows.size { @rows[at].add(other.rows[at]) }
  @tracked = tracked
  @total = total
}

// Returns the sketch that the same calls would have made at a smaller size, with the same seed. The
// new number of buckets has to divide the old, since a counter can't be split between two.
pub fn Sketch.shrunk_to(self, rows: Dimension, buckets: Dimension) -> Sketch fails CannotShrink {
  spec asked = Shape { ..@shape, rows, buckets }
  spec is_larger = rows > @shape.rows or buckets > @shape.buckets
  spec divides = @shape.buckets % buckets == 0

  claim succeeds
    == (not is_larger
      and divides
      and every row in @rows[..rows] { counters.can_fold(row, buckets) })
  claim if fails CannotShrink { ours, wanted, reason } {
    ours == @shape
      and wanted == asked
      and (reason is :larger) == is_larger
      and (reason is :not_a_divisor) == (not is_larger and not divides)
  }

  claim if succeeds { result.shape == asked and result.total == @total }
  claim if succeeds { identical(result.tracked, @tracked) }
  claim if succeeds {
    every at, row in result.rows { counters.is_folded(@rows[at], row) }
  }

  claim if asked == @shape { succeeds and result == self }

  (ours, wanted) = (@shape, Shape { seed: @shape.seed, rows, buckets })
  if rows > ours.rows or buckets > ours.buckets {
    fail CannotShrink { ours, wanted, reason: :larger }
  }

  if ours.buckets % buckets != 0 { fail CannotShrink { ours, wanted, reason: :not_a_divisor } }

  // A row's hash depends on its position, so it's the first rows that are kept.
  var kept = List<Row>()
  for row in @rows[..rows] {
    kept.push(row.folded(buckets) else fail CannotShrink { ours, wanted, reason: :overflow })
  }

  Sketch { shape: wanted, total: @total, key_hash: @key_hash, rows: kept, tracked: @tracked }
}

// Estimates how many pairs the two streams would form on equal keys, which is the sum over the keys
// of one frequency times the other. Keys that both sides track contribute exactly, and one that
// only one side tracks is treated as if released.
pub fn Sketch.join_size(
  self,
  other: Sketch,
  confidence: Confidence = default_confidence,
) -> Estimate fails Mismatch {
  claim fails == (@shape != other.shape)
  claim if succeeds { result.is_labeled_correctly() }
  claim if succeeds {
    (ours, theirs) = (@rest_beside(other), other.rest_beside(self))
    largest = (ours.median_of_products(ours) * theirs.median_of_products(theirs)).sqrt()
    margin = margins.margin(largest, @error_at((1.0 - confidence) / 3.0))
    result.reports(
      counts.plus_products(ours.median_of_products(theirs), @tracked, other.tracked),
      margin,
    )
  }

  claim if succeeds and @tracked.is_empty() and other.tracked.is_empty() {
    largest = (@median_of_products(self) * other.median_of_products(other)).sqrt()
    margin = margins.margin(largest, @error_at((1.0 - confidence) / 3.0))
    result.reports(@median_of_products(other), margin)
  }

  @check_matches(other)
  error = margins.relative_error(@shape.rows, @shape.buckets, join_risk(confidence))
  (ours, theirs) = (@rest_beside(other), other.rest_beside(self))
  proof reads_rows_alone(self, other)
  proof reads_rows_alone(self, self)
  proof reads_rows_alone(other, other)
  scale = (ours.median_product(ours) * theirs.median_product(theirs)).sqrt()
  size = counts.plus_products(ours.median_product(theirs), @tracked, other.tracked)
  estimates.label(size, margins.margin(scale, error))
}

// A join's margin rests on three medians, which share the risk: its own, and each side's self-join.
fn join_risk(confidence: Confidence) -> F64 { (1.0 - confidence) / 3.0 }

// Estimates how many pairs the stream would form with itself, which is the sum of its squared
// frequencies. Tracked keys contribute exactly.
pub fn Sketch.self_join_size(self, confidence: Confidence = default_confidence) -> Estimate {
  spec median = @median_of_products(self)

  claim result.is_labeled_correctly()
  claim result.reports(
    counts.plus_products(median, @tracked, @tracked),
    margins.margin(median, @error_at(1.0 - confidence)),
  )
  claim if @tracked.is_empty() { identical(result.interval().value, median) }

  error = margins.relative_error(@shape.rows, @shape.buckets, 1.0 - confidence)
  size = @untracked_self_join()
  estimates.label(counts.plus_products(size, @tracked, @tracked), margins.margin(size, error))
}

// Estimates the self-join size divided by the total, which is how often the key of a randomly
// chosen item occurs. It's 1 if no key repeats, and the total if there's only one key. Returns none
// unless the total is positive. If a key's frequency is negative, which a sketch can't tell, the
// ratio is still estimated but has no such meaning.
pub fn Sketch.skew(self, confidence: Confidence = default_confidence) -> Estimate? {
  claim (result is none) == (@total <= 0)
  claim if result is some(estimate) { estimate.is_labeled_correctly() }
  claim if result is some(estimate) {
    Interval { value, margin } = @self_join_size(confidence).interval()
    estimate.reports(value / F64(@total), margin / F64(@total))
  }

  if @total <= 0 { return none }
  pairs = @self_join_size(confidence).interval()
  estimates.label(pairs.value / F64(@total), pairs.margin / F64(@total))
}

// Estimates the Euclidean distance between the two streams' frequencies. What they have in common
// cancels exactly, so the margin depends on the distance and not on how large the streams are. Keys
// that are tracked are treated as in `join_size`.
pub fn Sketch.distance(self, other: Sketch, confidence: Confidence = default_confidence) -> Estimate
    fails Mismatch {
  claim fails == (@shape != other.shape)
  claim if succeeds { result.is_labeled_correctly() }
  claim if succeeds {
    median = @rest_beside(other).median_of_squared_differences(other.rest_beside(self))
    whole = counts.plus_squared_differences(median, @tracked, other.tracked)
    result.reports(
      whole.sqrt(),
      margins.partial_root_margin(whole, median, @error_at(1.0 - confidence)),
    )
  }

  claim if succeeds and @tracked.is_empty() and other.tracked.is_empty() {
    median = @median_of_squared_differences(other)
    result.reports(median.sqrt(), margins.root_margin(median, @error_at(1.0 - confidence)))
  }

  @check_matches(other)
  error = margins.relative_error(@shape.rows, @shape.buckets, 1.0 - confidence)
  proof reads_rows_alone(self, other)
  square = @rest_beside(other).median_squared_difference(other.rest_beside(self))
  whole = counts.plus_squared_differences(square, @tracked, other.tracked)
  estimates.label(whole.sqrt(), margins.partial_root_margin(whole, square, error))
}

// Estimates the frequency of a key that's text or bytes. A tracked key's is its count, with no
// margin.
pub fn Sketch.frequency(self, key: [u8], confidence: Confidence = default_confidence) -> Estimate {
  claim @is_frequency_of(:bytes(key), confidence, result)

  @frequency_of(:bytes(key), confidence)
}

// Estimates the frequency of a key that's a number.
pub fn Sketch.frequency_int(
  self,
  key: Int,
  confidence: Confidence = default_confidence,
) -> Estimate {
  claim @is_frequency_of(:number(key), confidence, result)

  @frequency_of(:number(key), confidence)
}

fn Sketch.frequency_of(self, key: AnyKey, confidence: Confidence) -> Estimate {
  claim @is_frequency_of(key, confidence, result)

  if @tracked.get(key) is some(count) { return estimates.label(F64(count), 0.0) }
  estimates.label(@median_counter(key), @frequency_margin(confidence))
}

// A candidate whose frequency is distinguishable from zero.
pub data HotKey<K> { key: K, estimate: Estimate }

// Returns the untracked candidates whose frequency is distinguishable from zero, each once. The
// largest comes first, ignoring sign, and ties keep the order given. The candidates can be text,
// bytes or Ints.
//
// To choose keys to track, search a second sketch of the stream, with another seed. Tracking the
// keys that are found here can break the margins of any sketch that has this one's seed.
pub fn Sketch.hot_keys<K: Candidate + Copy>(
  self,
  candidates: [K],
  confidence: Confidence = default_confidence,
) -> List<HotKey<K>> {
  claim every each in result {
    not @tracked.has(each.key.any_key())
      and each.estimate is :about(_)
      and @is_frequency_of(each.key.any_key(), confidence, each.estimate)
  }

  claim every candidate in candidates {
    key = candidate.any_key()
    if @is_hot(key, confidence) { result.any(each => each.key.any_key() == key) }
  }

  claim result.all_distinct(each => each.key.any_key())

  // This reads every counter, so it's only worked out once.
  margin = @frequency_margin(confidence)
  var hot = List<HotKey<K>>(), found = Set<AnyKey>()
  for done, candidate in candidates {
    invariant every key in found { hot.any(each => each.key.any_key() == key) }
    invariant every each in hot { found.has(each.key.any_key()) }
    invariant hot.all_distinct(each => each.key.any_key())
    invariant every seen in candidates[..done] {
      if @is_hot(seen.any_key(), confidence) { found.has(seen.any_key()) }
    }

    key = candidate.any_key()
    if @tracked.has(key) or found.has(key) { continue }
    estimate = estimates.label(@median_counter(key), margin)
    if estimate is :about(_) {
      found.add(key)
      hot.push(HotKey { key: candidate, estimate })
    }
  }

  hot.sort_by(each => -each.estimate.interval().value.abs())
  hot
}

fn Sketch.median_counter(self, key: AnyKey) -> F64 {
  fingerprint = key.fingerprint(@key_hash)
  margins.median(@rows.map(row => row.signed_counter(fingerprint)))
}

// A key's frequency is the size of a join with one copy of it, whose own self-join size is 1. So it
// has that join's margin, which is the same for every key.
fn Sketch.frequency_margin(self, confidence: Confidence) -> F64 {
  error = margins.relative_error(@shape.rows, @shape.buckets, join_risk(confidence))
  margins.margin(@untracked_self_join().sqrt(), error)
}

fn Sketch.check_matches(self, other: Sketch) fails Mismatch {
  if @shape != other.shape { fail Mismatch { ours: @shape, theirs: other.shape } }
}

// It names the key that would be listed first, so that the order of tracking doesn't show.
fn Sketch.check_tracks_same_keys(self, other: Sketch) fails TrackingMismatch {
  unshared = counts.unshared(@tracked, other.tracked).keys()
    + counts.unshared(other.tracked, @tracked).keys()
  if unshared.min_by(key => key.rank()) is some(key) { fail TrackingMismatch { key } }
}

// A key that only we track is in their counters, so it can only meet them in ours.
fn Sketch.rest_beside(self, other: Sketch) -> Rest {
  claim identical(result.rows, @rows)
  claim if @tracked.is_empty() { result.released.is_empty() }
  claim every row in @rows {
    every bucket in 0..row.counters.size {
      rest.effect_of(result.released, row, bucket) == @tracked.entry_list().sum(entry => {
        if other.tracked.has(entry.key) {
          0
        } else {
          @effect_on(row, bucket, entry.key, entry.value)
        }
      })
    }
  }

  released = counts.unshared(@tracked, other.tracked)
    .map((key, count) => Released { key: key.fingerprint(@key_hash), count })
  Rest { rows: @rows, released }
}

// So the estimates of sketches that track nothing are the brief's.
proof fn reads_rows_alone(ours: Sketch, theirs: Sketch) {
  require ours.shape == theirs.shape

  spec our_rest = Rest { rows: ours.rows, released: [] }
  spec their_rest = Rest { rows: theirs.rows, released: [] }

  claim identical(our_rest.median_of_products(their_rest), ours.median_of_products(theirs))
  claim identical(
    our_rest.median_of_squared_differences(their_rest),
    ours.median_of_squared_differences(theirs),
  )
}

fn Sketch.untracked_self_join(self) -> F64 {
  claim identical(result, @median_of_products(self))

  untracked = Rest { rows: @rows, released: [] }
  untracked.median_product(untracked)
}

// What's saved of a sketch. The hashes are made again from the seed.
pub data Saved is Bytes {
  shape: Shape,
  total: Int,
  counters: List<List<Int>>,
  tracked: List<TrackedKey> = [],
}

pub Sketch is StandIn {
  fn stand_in(self) -> Saved {
    claim @is_saved_as(result)

    Saved {
      shape: @shape,
      total: @total,
      counters: @rows.map(row => row.counters),
      tracked: @tracked_keys(),
    }
  }

  rejection = "must have as many rows and buckets as its shape says, and track no key twice"

  fn from_stand_in(take saved: Saved) -> Sketch? {
    // std's law for a round trip is proved again for each type, and for a Sketch it needs this.
    claim every sketch: Sketch {
      if sketch.is_saved_as(old saved) { result == sketch }
    }

    Saved { shape, total, counters: saved_rows, tracked: listed } = take saved
    if saved_rows.size != shape.rows or saved_rows.any(row => row.size != shape.buckets) {
      return none
    }

    tracked = Map.of_pairs(listed.map(each => (each.key, each.count)))
    if tracked.size != listed.size { return none }
    rows = List.filled_by(shape.rows, at => {
      Row { hash: RowHash.new(shape.seed, at), counters: saved_rows[at] }
    })

    Sketch { shape, total, key_hash: KeyHash.new(shape.seed), rows, tracked }
  }
}

// The claims are written in terms of these definitions.

// A change is made if and only if there's room for it, and one that's refused changes nothing.
spec fn Sketch.is_updated_from(
  self,
  before: Sketch,
  key: AnyKey,
  change: Int,
  is_accepted: Bool,
) -> Bool {
  is_accepted == before.has_room(key, change)
    and if is_accepted { @is_moved_from(before, key, change) } else { self == before }
}

spec fn Sketch.has_room(self, key: AnyKey, change: Int) -> Bool {
  counters.fits(@total + change) and match @tracked.get(key) {
    some(count) => counters.fits(count + change)
    none => @rows_have_room(keys.fingerprint_of(@key_hash, key), change)
  }
}

// A tracked key moves its own count and no counter, and any other key moves no count.
spec fn Sketch.is_moved_from(self, before: Sketch, key: AnyKey, change: Int) -> Bool {
  (fingerprint, count) = (keys.fingerprint_of(before.key_hash, key), before.tracked.get(key))
  @total == before.total + change
    and @has_rows_moved_from(before, fingerprint, if count is none { change } else { 0 })
    and counts.only_differ_at(before.tracked, @tracked, key)
    and match count {
      some(was) => @tracked.get(key) is some(now) and now == was + change
      none => not @tracked.has(key)
    }
}

// A tracked key's count is only replaced by a frequency that was given.
spec fn Sketch.is_tracking_from(
  self,
  before: Sketch,
  key: AnyKey,
  frequency: Int?,
  is_accepted: Bool,
) -> Bool {
  match (frequency, before.tracked.get(key)) {
    (some(given), _) => @is_recounted_from(before, key, given, is_accepted)
    (none, none) => is_accepted and @is_recounted_from(before, key, 0, is_accepted)
    (none, some(_)) => is_accepted and identical(self, before)
  }
}

// Tracking gives a key a new count, and releasing gives it none. The counters take the difference.
spec fn Sketch.is_recounted_from(
  self,
  before: Sketch,
  key: AnyKey,
  count: Int?,
  is_accepted: Bool,
) -> Bool {
  fingerprint = keys.fingerprint_of(before.key_hash, key)
  difference = (before.tracked.get(key) else 0) - (count else 0)
  is_accepted == before.rows_have_room(fingerprint, difference)
    and if is_accepted {
      @total == before.total
        and @has_rows_moved_from(before, fingerprint, difference)
        and counts.only_differ_at(before.tracked, @tracked, key)
        and @tracked.get(key) == count
    } else {
      self == before
    }
}

spec fn Sketch.rows_have_room(self, key: Fingerprint, change: Int) -> Bool {
  every row in @rows { counters.has_room(row, key, change) }
}

spec fn Sketch.has_rows_moved_from(self, before: Sketch, key: Fingerprint, change: Int) -> Bool {
  @shape == before.shape
    and @key_hash == before.key_hash
    and every at, row in @rows { counters.is_moved(before.rows[at], row, key, change) }
}

spec fn Sketch.has_room_for_all(self, other: Sketch) -> Bool {
  counters.fits(@total + other.total)
    and counts.can_add(@tracked, other.tracked)
    and every at, row in @rows {
      every bucket, counter in row.counters {
        counters.fits(counter + other.rows[at].counters[bucket])
      }
    }
}

spec fn Sketch.is_sum_of(self, before: Sketch, other: Sketch) -> Bool {
  @shape == before.shape
    and @key_hash == before.key_hash
    and @total == before.total + other.total
    and counts.is_sum(before.tracked, other.tracked, @tracked)
    and every at, row in @rows { counters.is_sum(before.rows[at], other.rows[at], row) }
}

// The keys may be listed in any order.
spec fn Sketch.is_saved_as(self, saved: Saved) -> Bool {
  saved.shape == @shape
    and saved.total == @total
    and saved.counters.size == @rows.size
    and (every at, row in @rows { saved.counters[at] == row.counters })
    and saved.tracked.size == @tracked.size
    and saved.tracked.all_distinct(each => each.key)
    and (every each in saved.tracked { @tracked.get(each.key) == each.count })
    and every key, _ in @tracked { saved.tracked.any(each => each.key == key) }
}

spec fn Sketch.effect_on(self, row: Row, bucket: Int, key: AnyKey, copies: Int) -> Int {
  counters.effect(row, bucket, keys.fingerprint_of(@key_hash, key), copies)
}

spec fn Sketch.is_frequency_of(
  self,
  key: AnyKey,
  confidence: Confidence,
  estimate: Estimate,
) -> Bool {
  estimate.is_labeled_correctly() and match @tracked.get(key) {
    some(count) => estimate.reports(F64(count), 0.0)
    none => {
      fingerprint = keys.fingerprint_of(@key_hash, key)
      median = margins.median_of(@rows.map(row => row.signed_counter(fingerprint)))
      error = @error_at((1.0 - confidence) / 3.0)
      estimate.reports(median, margins.margin(@median_of_products(self).sqrt(), error))
    }
  }
}

spec fn Sketch.is_hot(self, key: AnyKey, confidence: Confidence) -> Bool {
  not @tracked.has(key) and @frequency_of(key, confidence) is :about(_)
}

// This is the brief's estimate: multiply matching counters, and take the median across the rows.
spec fn Sketch.median_of_products(self, other: Sketch) -> F64 {
  require @shape == other.shape

  margins.median_of(range_list(0, @shape.rows).map(at => @rows[at].sum_of_products(other.rows[at])))
}

spec fn Sketch.median_of_squared_differences(self, other: Sketch) -> F64 {
  require @shape == other.shape

  margins.median_of(range_list(0, @shape.rows)
    .map(at => { @rows[at].sum_of_squared_differences(other.rows[at]) }))
}

// A margin is worked out for the rows and buckets that the sketch really has.
spec fn Sketch.error_at(self, risk: F64) -> F64 {
  margins.relative_error(@rows.size, @rows[0].counters.size, risk)
}
