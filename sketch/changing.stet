// The private work behind inserting, deleting, tracking and releasing a key.

part of joinsize

// In these two, a sketch that tracks nothing doesn't pay to make an AnyKey and look it up.
fn Sketch.update_bytes(edit self, key: [u8], change: Change) fails Overflow {
  claim @is_updated_from(old self, :bytes(key), change, succeeds)

  if @tracked.is_empty() {
    @add_to_counters(@key_hash.of_bytes(key), change)
  } else {
    @add_to_count_or_counters(:bytes(key), change)
  }
}

fn Sketch.update_int(edit self, key: Int, change: Change) fails Overflow {
  claim @is_updated_from(old self, :number(key), change, succeeds)

  if @tracked.is_empty() {
    @add_to_counters(@key_hash.of_int(key), change)
  } else {
    @add_to_count_or_counters(:number(key), change)
  }
}

// A tracked key's copies go to its count, and any other key's go to the counters.
fn Sketch.add_to_count_or_counters(edit self, key: AnyKey, change: Change) fails Overflow {
  claim @is_updated_from(old self, key, change, succeeds)

  if edit @tracked.get(key) is some(count) {
    total = @total.checked_add(change) else fail Overflow {}
    count = count.checked_add(change) else fail Overflow {}
    @total = total
  } else {
    @add_to_counters(key.fingerprint(@key_hash), change)
  }
}

fn Sketch.add_to_counters(edit self, key: Fingerprint, change: Change) fails Overflow {
  claim succeeds == (counters.fits(old @total + change) and (old self).rows_have_room(key, change))
  claim if succeeds {
    @total == old @total + change and @has_rows_moved_from(old self, key, change)
  } else {
    self == old self
  }

  claim identical(@tracked, old @tracked)

  total = @total.checked_add(change) else fail Overflow {}
  if not counters.add_key(edit @rows, key, change) { fail Overflow {} }
  @total = total
}

fn Sketch.track_key(edit self, take key: AnyKey, frequency: Int?) fails Overflow {
  claim @is_tracking_from(old self, old key, frequency, succeeds)

  if frequency is none and @tracked.has(key) { return }
  count = frequency else 0
  change = i128(@tracked.get(key) else 0) - count
  if not counters.add_key_wide(edit @rows, key.fingerprint(@key_hash), change) { fail Overflow {} }
  @tracked[key] = count
}

fn Sketch.release_key(edit self, key: AnyKey) fails Overflow {
  claim @is_released_from(old self, key, succeeds)

  count = @tracked.get(key) else return
  if not counters.add_key_wide(edit @rows, key.fingerprint(@key_hash), count) { fail Overflow {} }
  @tracked.swap_remove(key)
}
