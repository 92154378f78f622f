// A tracked key's count is exact, and releasing the key undoes its tracking.

part of proved

// Once a key is tracked, its count follows its own insertions and deletions, and nothing else moves
// it until it's released or given a new one.
pub fn track_then_make_calls(edit sketch: Sketch, key: AnyKey, frequency: Int, calls: [Call]) {
  proved require every call in calls { call is :step(_) | :track(_, none) or key_of(call) != key }

  claim if succeeds {
    sketch.tracked.get(key) is some(count)
      and count == frequency + calls.sum(call => added_to(key, call))
  }

  make_call(edit sketch, :track(key, frequency))
  for done, call in calls {
    invariant sketch.tracked.get(key) is some(count)
      and count == frequency + calls[..done].sum(each => added_to(key, each))

    make_call(edit sketch, call)
  }
}

// With no frequency, tracking a key that's already tracked is never refused, and changes nothing.
pub fn track_again(edit sketch: Sketch, key: AnyKey) {
  proved require sketch.tracked.has(key)

  claim succeeds and identical(sketch, old sketch)

  track_without_frequency(edit sketch, key)
}

// Whatever is tracked along the way, and with whatever counts, releasing every key that's listed
// leaves the sketch that only had the insertions and deletions.
pub fn track_then_release_all(edit tracking: Sketch, edit plain: Sketch, calls: [Call]) {
  proved require tracking == plain and plain.tracked.is_empty()

  claim if succeeds { tracking == plain }

  for call in calls {
    invariant plain.tracked.is_empty() and releases_to(tracking, plain)

    make_releasable_call(edit tracking, call)
    if call is :step(_) { make_releasable_call(edit plain, call) }
  }

  listed = tracking.tracked_keys()
  for done, each in listed {
    invariant releases_to(tracking, plain)
    invariant every key, _ in tracking.tracked {
      any at in done..listed.size { listed[at].key == key }
    }

    make_releasable_call(edit tracking, :release(each.key))
  }
}

// Makes a call, and shows that only an insertion or a deletion changes the counters that releasing
// every key would leave.
fn make_releasable_call(edit sketch: Sketch, call: Call) {
  spec before = old sketch
  spec named = key_of(call)

  claim if succeeds {
    every at, row in before.rows {
      every bucket in 0..row.counters.size {
        released_counter(sketch, at, bucket)
          == released_counter(before, at, bucket)
            + key_effect(before.key_hash, row, bucket, named, added_to(named, call))
      }
    }
  }

  make_call(edit sketch, call)
  spec gained = count_in(sketch.tracked, named) - count_in(before.tracked, named)
  prove every row in before.rows {
    every bucket in 0..row.counters.size {
      tracked_effect(sketch.tracked, before.key_hash, row, bucket)
        == tracked_effect(before.tracked, before.key_hash, row, bucket)
          + key_effect(before.key_hash, row, bucket, named, gained)
    }
  } by {
    one_count_changes(before.tracked, sketch.tracked, named, before.key_hash, row, bucket)
  }
}

proof fn one_count_changes(
  before: Counts,
  after: Counts,
  key: AnyKey,
  hash: KeyHash,
  row: Row,
  bucket: Int,
) {
  require counts.only_differ_at(before, after, key)

  claim tracked_effect(after, hash, row, bucket)
    == tracked_effect(before, hash, row, bucket)
      + key_effect(hash, row, bucket, key, count_in(after, key) - count_in(before, key))

  permutation_of_equal_maps(without(before, key), without(after, key))
  prove tracked_effect(without(before, key), hash, row, bucket)
    == tracked_effect(before, hash, row, bucket)
      - key_effect(hash, row, bucket, key, count_in(before, key))
  prove tracked_effect(without(after, key), hash, row, bucket)
    == tracked_effect(after, hash, row, bucket)
      - key_effect(hash, row, bucket, key, count_in(after, key))
}

// Whether releasing all of the first sketch's keys would give the second's total and counters.
spec fn releases_to(tracking: Sketch, plain: Sketch) -> Bool {
  tracking.shape == plain.shape and tracking.total == plain.total and every at, row in plain.rows {
    every bucket, counter in row.counters { released_counter(tracking, at, bucket) == counter }
  }
}

spec fn released_counter(sketch: Sketch, at: Int, bucket: Int) -> Int {
  require 0 <= at < sketch.shape.rows and 0 <= bucket < sketch.shape.buckets

  sketch.rows[at].counters[bucket]
    + tracked_effect(sketch.tracked, sketch.key_hash, sketch.rows[at], bucket)
}

// What these counts would add to one counter, if their keys were released.
spec fn tracked_effect(tracked: Counts, hash: KeyHash, row: Row, bucket: Int) -> Int {
  tracked.entry_list().sum(entry => key_effect(hash, row, bucket, entry.key, entry.value))
}

fn without(take tracked: Counts, key: AnyKey) -> Counts {
  tracked.swap_remove(key)
  tracked
}
