// The definitions that a Sketch's claims are written in. None of this is built, and it's kept apart
// from the code that it judges, so that one slip can't change both. Here and in the other modules,
// a name that ends in `_spec` is the claims' own version of a number that the code works out.

part of joinsize

// A change is made if and only if there's room for it, and one that's refused changes nothing.
spec fn Sketch.is_updated_from(
  self,
  before: Sketch,
  key: AnyKey,
  change: Int,
  is_accepted: Bool,
) -> Bool {
  is_accepted == before.has_room(key, change)
    and if is_accepted { @is_moved_from(before, key, change) } else { self == before }
}

spec fn Sketch.has_room(self, key: AnyKey, change: Int) -> Bool {
  counters.fits(@total + change) and match @tracked.get(key) {
    some(count) => counters.fits(count + change)
    none => @rows_have_room(keys.fingerprint_of(@key_hash, key), change)
  }
}

// A tracked key moves its own count and no counter, and any other key moves no count.
spec fn Sketch.is_moved_from(self, before: Sketch, key: AnyKey, change: Int) -> Bool {
  (fingerprint, count) = (keys.fingerprint_of(before.key_hash, key), before.tracked.get(key))
  @total == before.total + change
    and @has_rows_moved_from(before, fingerprint, if count is none { change } else { 0 })
    and counts.only_differ_at(before.tracked, @tracked, key)
    and match count {
      some(was) => @tracked.get(key) is some(now) and now == was + change
      none => not @tracked.has(key)
    }
}

// A tracked key's count is only replaced by a frequency that was given.
spec fn Sketch.is_tracking_from(
  self,
  before: Sketch,
  key: AnyKey,
  frequency: Int?,
  is_accepted: Bool,
) -> Bool {
  match (frequency, before.tracked.get(key)) {
    (some(given), _) => @is_recounted_from(before, key, given, is_accepted)
    (none, none) => is_accepted and @is_recounted_from(before, key, 0, is_accepted)
    (none, some(_)) => is_accepted and identical(self, before)
  }
}

// The key gets this count, and the counters take the difference from the one that it had.
spec fn Sketch.is_recounted_from(
  self,
  before: Sketch,
  key: AnyKey,
  count: Int,
  is_accepted: Bool,
) -> Bool {
  @is_transferred_from(before, key, counts.count_in(before.tracked, key) - count, is_accepted)
    and if is_accepted { @tracked.get(key) == count }
}

// The key is no longer tracked, and the counters take all of its count.
spec fn Sketch.is_released_from(self, before: Sketch, key: AnyKey, is_accepted: Bool) -> Bool {
  @is_transferred_from(before, key, counts.count_in(before.tracked, key), is_accepted)
    and if is_accepted { not @tracked.has(key) }
}

// Copies of a key go into the counters if and only if there's room for them. The total and the
// other keys' counts are left alone, and a refusal changes nothing.
spec fn Sketch.is_transferred_from(
  self,
  before: Sketch,
  key: AnyKey,
  copies: Int,
  is_accepted: Bool,
) -> Bool {
  fingerprint = keys.fingerprint_of(before.key_hash, key)
  is_accepted == before.rows_have_room(fingerprint, copies)
    and if is_accepted {
      @total == before.total
        and @has_rows_moved_from(before, fingerprint, copies)
        and counts.only_differ_at(before.tracked, @tracked, key)
    } else {
      self == before
    }
}

spec fn Sketch.rows_have_room(self, key: Fingerprint, change: Int) -> Bool {
  every row in @rows { counters.has_room(row, key, change) }
}

spec fn Sketch.has_rows_moved_from(self, before: Sketch, key: Fingerprint, change: Int) -> Bool {
  @shape == before.shape
    and @key_hash == before.key_hash
    and every at, row in @rows { counters.is_moved(before.rows[at], row, key, change) }
}

spec fn Sketch.has_room_for_all(self, other: Sketch) -> Bool {
  counters.fits(@total + other.total)
    and counts.can_add(@tracked, other.tracked)
    and every at, row in @rows {
      every bucket, counter in row.counters {
        counters.fits(counter + other.rows[at].counters[bucket])
      }
    }
}

spec fn Sketch.is_sum_of(self, before: Sketch, other: Sketch) -> Bool {
  @shape == before.shape
    and @key_hash == before.key_hash
    and @total == before.total + other.total
    and counts.is_sum(before.tracked, other.tracked, @tracked)
    and every at, row in @rows { counters.is_sum(before.rows[at], other.rows[at], row) }
}

// The keys may be listed in any order.
spec fn Sketch.is_saved_as(self, saved: Saved) -> Bool {
  saved.shape == @shape
    and saved.total == @total
    and saved.counters.size == @rows.size
    and (every at, row in @rows { saved.counters[at] == row.counters })
    and saved.tracked.size == @tracked.size
    and saved.tracked.all_distinct(each => each.key)
    and (every each in saved.tracked { @tracked.get(each.key) == each.count })
    and every key, _ in @tracked { saved.tracked.any(each => each.key == key) }
}

// The margin rests on three medians, so each gets a third of the risk.
spec fn Sketch.is_join_size_with(
  self,
  other: Sketch,
  confidence: Confidence,
  estimate: Estimate,
) -> Bool {
  require @shape == other.shape

  (ours, theirs) = (@rest_beside(other), other.rest_beside(self))
  size = counts.plus_products(ours.median_sum_spec(theirs, :product), @tracked, other.tracked)
  largest = (ours.median_sum_spec(ours, :product) * theirs.median_sum_spec(theirs, :product)).sqrt()
  margin = margins.margin(largest, @relative_error_spec((1.0 - confidence) / 3.0))
  estimate.is_labeled_correctly() and estimate.reports(size, margin)
}

spec fn Sketch.is_distance_from(
  self,
  other: Sketch,
  confidence: Confidence,
  estimate: Estimate,
) -> Bool {
  require @shape == other.shape

  median = @rest_beside(other).median_sum_spec(other.rest_beside(self), :squared_difference)
  whole = counts.plus_squared_differences(median, @tracked, other.tracked)
  margin = margins.partial_root_margin(whole, median, @relative_error_spec(1.0 - confidence))
  estimate.is_labeled_correctly() and estimate.reports(whole.sqrt(), margin)
}

spec fn Sketch.is_frequency_of(
  self,
  key: AnyKey,
  confidence: Confidence,
  estimate: Estimate,
) -> Bool {
  estimate.is_labeled_correctly() and match @tracked.get(key) {
    some(count) => estimate.reports(F64(count), 0.0)
    none => {
      fingerprint = keys.fingerprint_of(@key_hash, key)
      median = margins.median_spec(@rows.map(row => row.signed_counter(fingerprint)))
      error = @relative_error_spec((1.0 - confidence) / 3.0)
      estimate.reports(median, margins.margin(@plain_join_spec(self).sqrt(), error))
    }
  }
}

spec fn Sketch.is_hot(self, key: AnyKey, confidence: Confidence) -> Bool {
  not @tracked.has(key) and @frequency_of(key, confidence) is :about(_)
}

// The plain estimate of a join: multiply matching counters, and take the median across the rows.
internal spec fn Sketch.plain_join_spec(self, other: Sketch) -> F64 {
  require @shape == other.shape

  margins.median_spec(
    range_list(0, @shape.rows).map(at => @rows[at].sum_of_products(other.rows[at]))
  )
}

// The same for the square of a distance.
internal spec fn Sketch.plain_squared_distance_spec(self, other: Sketch) -> F64 {
  require @shape == other.shape

  margins.median_spec(range_list(0, @shape.rows)
    .map(at => { @rows[at].sum_of_squared_differences(other.rows[at]) }))
}

// A margin is worked out for the rows and buckets that the sketch really has.
internal spec fn Sketch.relative_error_spec(self, risk: F64) -> F64 {
  margins.relative_error(@rows.size, @rows[0].counters.size, risk)
}
