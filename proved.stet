// Laws about several calls. This file is only here for its proofs, and users can't import it.

import bytes
import ./counters { Row }
import ./counts { Counts }
import ./hashing { Fingerprint, KeyHash }
import ./joinsize { AnyKey, CannotShrink, Count, Saved, Shape, Sketch, TrackedKey }
import ./keys

pub data Entry { key: AnyKey, count: Count }
pub data Step { entry: Entry, is_deletion: Bool }
pub type Call = step(Step) | track(AnyKey, Int?) | release(AnyKey)

// A deletion straight after its insertion is never refused, and restores the whole sketch.
pub fn insert_then_delete(edit sketch: Sketch, entry: Entry) {
  claim succeeds and sketch == old sketch

  insert(edit sketch, entry) catch _ { return }
  delete(edit sketch, entry)
}

// Nor are any number of deletions that undo their insertions in reverse order.
pub fn insert_all_then_delete_in_reverse(edit sketch: Sketch, entries: [Entry]) {
  claim succeeds and sketch == old sketch
  claim terminates

  if entries.is_empty() { return }
  insert(edit sketch, entries[0]) catch _ { return }
  spec inserted = sketch

  // allow(deep-input): it's only proved, and never run
  insert_all_then_delete_in_reverse(edit sketch, entries[1..])
  proof equal_by_counts(inserted.tracked, sketch.tracked)
  delete(edit sketch, entries[0])
}

// However many keys are inserted, deleting them in any order restores the whole sketch.
pub fn insert_all_then_delete_all(edit sketch: Sketch, inserted: [Entry], deleted: [Entry]) {
  proved require is_permutation(inserted, deleted)

  claim if succeeds { sketch == old sketch }
  claim if has_room_for(old sketch, 2 * inserted.sum(entry => entry.count)) { succeeds }

  insertions = inserted.map(entry => Step { entry, is_deletion: false })
  deletions = deleted.map(entry => Step { entry, is_deletion: true })

  // Each deletion's effect is the opposite of its insertion's.
  prove insertions.sum(step => change(step)) == inserted.sum(entry => entry.count)
  prove deletions.sum(step => change(step)) == -deleted.sum(entry => entry.count)
  prove every row in sketch.rows {
    every bucket in 0..row.counters.size {
      effect(sketch, row, bucket, insertions)
          == inserted.sum(entry => entry_effect(sketch, row, bucket, entry))
        and effect(sketch, row, bucket, deletions)
          == -deleted.sum(entry => entry_effect(sketch, row, bucket, entry))
    }
  }

  prove every key: AnyKey {
    net_change(key, insertions) == copies_of(key, inserted)
      and net_change(key, deletions) == -copies_of(key, deleted)
  }

  prove every key: AnyKey { copies_of(key, inserted) == copies_of(key, deleted) }

  spec start = sketch
  take_steps(edit sketch, insertions)
  spec full = sketch
  take_steps(edit sketch, deletions)

  // Neither the deletions' order nor the counters that they start from changes their effect.
  prove every row in start.rows {
    every bucket in 0..row.counters.size {
      inserted.sum(entry => entry_effect(start, row, bucket, entry))
        == deleted.sum(entry => entry_effect(start, row, bucket, entry))
    }
  }

  prove every at, row in start.rows {
    every bucket in 0..row.counters.size {
      effect(full, full.rows[at], bucket, deletions) == effect(start, row, bucket, deletions)
    }
  } by {
    same_effect(full, start, at, bucket, deletions)
  }

  proof equal_by_counts(sketch.tracked, start.tracked)
}

// The same insertions and deletions give the same sketch, in whatever order they're mixed.
pub fn take_steps_in_two_orders(
  edit ours: Sketch,
  edit theirs: Sketch,
  steps: [Step],
  mixed: [Step],
) {
  proved require ours == theirs and is_permutation(steps, mixed)

  claim if succeeds { ours == theirs }
  claim if has_room_for(old ours, copies_in(steps)) { succeeds }

  proof equal_by_counts(ours.tracked, theirs.tracked)
  prove every key: AnyKey { net_change(key, steps) == net_change(key, mixed) }
  prove every row in ours.rows {
    every bucket in 0..row.counters.size {
      effect(ours, row, bucket, steps) == effect(theirs, row, bucket, steps)
    }
  }

  prove every row in ours.rows {
    every bucket in 0..row.counters.size {
      effect(theirs, row, bucket, steps) == effect(theirs, row, bucket, mixed)
    }
  }

  take_steps(edit ours, steps)
  take_steps(edit theirs, mixed)
  proof equal_by_counts(ours.tracked, theirs.tracked)
}

// Whatever is tracked along the way, and with whatever counts, releasing every key that's listed
// leaves the sketch that only had the insertions and deletions.
pub fn track_then_release_all(edit tracking: Sketch, edit plain: Sketch, calls: [Call]) {
  proved require tracking == plain and plain.tracked.is_empty()

  claim if succeeds { tracking == plain }

  for call in calls {
    invariant plain.tracked.is_empty() and releases_to(tracking, plain)

    make_call(edit tracking, call)
    if call is :step(_) { make_call(edit plain, call) }
  }

  listed = tracking.tracked_keys()
  for done, each in listed {
    invariant releases_to(tracking, plain)
    invariant every key, _ in tracking.tracked {
      any at in done..listed.size { listed[at].key == key }
    }

    make_call(edit tracking, :release(each.key))
  }
}

// Once a key is tracked, its count follows its own insertions and deletions, and nothing else moves
// it until it's released or given a new one.
pub fn track_then_make_calls(edit sketch: Sketch, key: AnyKey, frequency: Int, calls: [Call]) {
  proved require every call in calls { call is :step(_) | :track(_, none) or key_of(call) != key }

  claim if succeeds {
    sketch.tracked.get(key) is some(count)
      and count == frequency + calls.sum(call => added_to(key, call))
  }

  make_call(edit sketch, :track(key, frequency))
  for done, call in calls {
    invariant sketch.tracked.get(key) is some(count)
      and count == frequency + calls[..done].sum(each => added_to(key, each))

    make_call(edit sketch, call)
  }
}

// With no frequency, tracking a key that's already tracked is never refused, and changes nothing.
pub fn track_again(edit sketch: Sketch, key: AnyKey) {
  proved require sketch.tracked.has(key)

  claim succeeds and identical(sketch, old sketch)

  track_without_frequency(edit sketch, key)
}

// Shrinking gives the sketch that the same calls would have made at the smaller size, and isn't
// refused if none of those were.
pub fn build_at_two_sizes(large_shape: Shape, small_shape: Shape, calls: [Call]) -> Bool {
  proved require small_shape.seed == large_shape.seed and small_shape.rows <= large_shape.rows
  proved require large_shape.buckets % small_shape.buckets == 0

  claim never fails CannotShrink
  claim if succeeds { result }

  var large = Sketch(large_shape), small = Sketch(small_shape)
  for call in calls {
    // The prover can find this one, but it's why the law holds.
    invariant folds_to(large, small)

    make_call_on_both(edit large, edit small, call)
  }

  shrinks_to(large, small)
}

// Merging two shrunk sketches gives what shrinking their merge does.
pub fn merge_at_two_sizes(edit large: Sketch, other: Sketch, smaller: Shape) -> Bool {
  claim if succeeds { result }

  var small = large.shrunk_to(smaller.rows, smaller.buckets)
  small_other = other.shrunk_to(smaller.rows, smaller.buckets)
  spec large_before = large
  spec small_before = small
  large.merge(other)
  small.merge(small_other)
  prove every at, row in small.rows { counters.is_folded(large.rows[at], row) } by {
    sums_fold(
      large_before.rows[at],
      other.rows[at],
      large.rows[at],
      small_before.rows[at],
      small_other.rows[at],
      row,
    )
  }

  shrinks_to(large, small) catch _ { false }
}

// A sketch that's saved and then loaded is the same sketch.
pub proof fn loads_as_saved(sketch: Sketch) {
  claim bytes.try_decode<Sketch>(bytes.encode(sketch)) == sketch
  claim bytes.encode(sketch) == bytes.encode(sketch.stand_in())
  claim bytes.try_decode<Saved>(bytes.encode(sketch)) == sketch.stand_in()
  claim Sketch.from_stand_in(sketch.stand_in()) == sketch
}

// Equal sketches save the same bytes, in whatever order their keys were tracked.
pub proof fn saves_alike(ours: Sketch, theirs: Sketch) {
  require ours == theirs

  claim ours.tracked_keys() == theirs.tracked_keys()
  claim bytes.encode(ours) == bytes.encode(theirs)

  permutation_of_equal_maps(ours.tracked, theirs.tracked)
  permutation_map(ours.tracked.entry_list(), theirs.tracked.entry_list(), entry => TrackedKey {
    key: entry.key,
    count: entry.value,
  })

  our_list =
    ours.tracked.entry_list().map(entry => TrackedKey { key: entry.key, count: entry.value })
  their_list =
    theirs.tracked.entry_list().map(entry => TrackedKey { key: entry.key, count: entry.value })
  prove is_permutation(ours.tracked_keys(), our_list)
  prove is_permutation(their_list, theirs.tracked_keys())
  permutation_transitive(ours.tracked_keys(), our_list, their_list)
  permutation_transitive(ours.tracked_keys(), their_list, theirs.tracked_keys())
  prove is_permutation(ours.tracked_keys(), theirs.tracked_keys())
  permutation_sorted(
    ours.tracked_keys(),
    theirs.tracked_keys(),
    (a, b) => a.key.rank() < b.key.rank(),
  )
}

fn take_steps(edit sketch: Sketch, steps: [Step]) {
  claim if succeeds { differs_by(old sketch, sketch, steps) }
  claim if has_room_for(old sketch, copies_in(steps)) { succeeds }
  claim if succeeds { has_used_at_most(old sketch, sketch, copies_in(steps)) }

  spec start = sketch
  for done, step in steps {
    // The prover can find this one, but it's what the loop is about.
    invariant differs_by(start, sketch, steps[..done])
    invariant has_used_at_most(start, sketch, copies_in(steps[..done]))

    spec before = sketch
    take_step(edit sketch, step)
    proof one_more_step(start, before, sketch, steps, done)
  }
}

fn take_step(edit sketch: Sketch, step: Step) {
  claim if succeeds { differs_by_one(old sketch, sketch, step) }
  claim if has_room_for(old sketch, step.entry.count) { succeeds }
  claim if succeeds { has_used_at_most(old sketch, sketch, step.entry.count) }

  if step.is_deletion { delete(edit sketch, step.entry) } else { insert(edit sketch, step.entry) }
}

proof fn one_more_step(start: Sketch, before: Sketch, after: Sketch, steps: [Step], done: Int) {
  require 0 <= done < steps.size
  require differs_by(start, before, steps[..done]) and differs_by_one(before, after, steps[done])

  claim differs_by(start, after, steps[..done + 1])

  prove every key: AnyKey {
    net_change(key, steps[..done + 1])
      == net_change(key, steps[..done]) + change_to(key, steps[done])
  }

  prove every row in start.rows {
    every bucket in 0..row.counters.size {
      effect(start, row, bucket, steps[..done + 1])
        == effect(start, row, bucket, steps[..done]) + step_effect(start, row, bucket, steps[done])
    }
  }
}

proof fn same_effect(ours: Sketch, theirs: Sketch, at: Int, bucket: Int, steps: [Step]) {
  require ours.shape == theirs.shape and 0 <= at < ours.shape.rows
  require every key: AnyKey { ours.tracked.has(key) == theirs.tracked.has(key) }

  claim effect(ours, ours.rows[at], bucket, steps) == effect(theirs, theirs.rows[at], bucket, steps)

  sum_same(
    steps,
    step => step_effect(ours, ours.rows[at], bucket, step),
    step => step_effect(theirs, theirs.rows[at], bucket, step),
  )
}

proof fn equal_by_counts(ours: Counts, theirs: Counts) {
  claim (ours == theirs) == every key: AnyKey { ours.get(key) == theirs.get(key) }
}

fn make_call(edit sketch: Sketch, call: Call) {
  spec before = old sketch
  spec named = key_of(call)

  claim if succeeds {
    sketch.shape == before.shape and counts.only_differ_at(before.tracked, sketch.tracked, named)
  }

  claim if succeeds {
    match call {
      :step(step) => sketch.tracked.has(named) == before.tracked.has(named)
        and if before.tracked.has(named) {
          count_in(sketch.tracked, named) == count_in(before.tracked, named) + change(step)
        }
      :track(_, some(frequency)) => sketch.tracked.get(named) == frequency
      :track(_, none) => sketch.tracked.get(named) == count_in(before.tracked, named)
      :release(_) => not sketch.tracked.has(named)
    }
  }

  claim if succeeds { sketch.total == before.total + added_to(named, call) }
  claim if succeeds {
    every at, row in before.rows {
      every bucket in 0..row.counters.size {
        released_counter(sketch, at, bucket)
          == released_counter(before, at, bucket)
            + effect_of_copies(before, at, bucket, named, added_to(named, call))
      }
    }
  }

  claim if succeeds {
    fingerprint = keys.fingerprint_of(before.key_hash, named)
    every at, row in sketch.rows {
      counters.is_moved(before.rows[at], row, fingerprint, copies_to_counters(before.tracked, call))
    }
  }

  spec start = sketch
  match call {
    :step(step) => take_step(edit sketch, step)
    :track(key, none) => track_without_frequency(edit sketch, key)
    :track(:bytes(key), some(frequency)) => sketch.track(key, frequency)
    :track(:number(key), some(frequency)) => sketch.track_int(key, frequency)
    :release(:bytes(key)) => sketch.release(key)
    :release(:number(key)) => sketch.release_int(key)
  }

  prove every at, row in start.rows {
    every bucket in 0..row.counters.size {
      held_back(sketch.tracked, start.key_hash, row, bucket)
        == held_back(start.tracked, start.key_hash, row, bucket) + effect_of_copies(
          start,
          at,
          bucket,
          key_of(call),
          count_in(sketch.tracked, key_of(call)) - count_in(start.tracked, key_of(call)),
        )
    }
  } by {
    one_count_changes(start.tracked, sketch.tracked, key_of(call), start.key_hash, row, bucket)
  }
}

proof fn one_count_changes(
  before: Counts,
  after: Counts,
  key: AnyKey,
  hash: KeyHash,
  row: Row,
  bucket: Int,
) {
  require counts.only_differ_at(before, after, key)

  claim held_back(after, hash, row, bucket)
    == held_back(before, hash, row, bucket) + counters.effect(
      row,
      bucket,
      keys.fingerprint_of(hash, key),
      count_in(after, key) - count_in(before, key),
    )

  permutation_of_equal_maps(without(before, key), without(after, key))
  prove held_back(without(before, key), hash, row, bucket)
    == held_back(before, hash, row, bucket)
      - counters.effect(row, bucket, keys.fingerprint_of(hash, key), count_in(before, key))
  prove held_back(without(after, key), hash, row, bucket)
    == held_back(after, hash, row, bucket)
      - counters.effect(row, bucket, keys.fingerprint_of(hash, key), count_in(after, key))
}

fn shrinks_to(large: Sketch, small: Sketch) -> Bool {
  claim if folds_to(large, small) { succeeds and result }

  large.shrunk_to(small.shape.rows, small.shape.buckets) == small
}

fn make_call_on_both(edit large: Sketch, edit small: Sketch, call: Call) {
  proved require folds_to(large, small)

  claim if succeeds {
    large.shape == old large.shape and small.shape == old small.shape
  }

  claim if succeeds { folds_to(large, small) }

  spec large_before = large
  spec small_before = small
  spec key = keys.fingerprint_of(large.key_hash, key_of(call))
  spec copies = copies_to_counters(large.tracked, call)
  make_call(edit large, call)
  make_call(edit small, call)
  prove every at, row in small.rows { counters.is_folded(large.rows[at], row) } by {
    move_folds(large_before.rows[at], large.rows[at], small_before.rows[at], row, key, copies)
  }
}

proof fn move_folds(
  large: Row,
  large_after: Row,
  small: Row,
  small_after: Row,
  key: Fingerprint,
  copies: Int,
) {
  require counters.is_folded(large, small)
  require counters.is_moved(large, large_after, key, copies)
  require counters.is_moved(small, small_after, key, copies)

  claim counters.is_folded(large_after, small_after)

  hashing.buckets_nest(large.hash, key, small.counters.size, large.counters.size)
  prove every bucket in 0..small.counters.size {
    counters.run_sum(large_after, small.counters.size, bucket)
      == counters.run_sum(large, small.counters.size, bucket)
        + counters.effect(small, bucket, key, copies)
  } by {
    width = large.counters.size / small.counters.size
    range_moves(large, large_after, key, copies, bucket * width, (bucket + 1) * width)
  }
}

proof fn range_moves(before: Row, after: Row, key: Fingerprint, copies: Int, from: Int, to: Int) {
  require counters.is_moved(before, after, key, copies) and 0 <= from <= to <= before.counters.size

  spec slot = counters.slot_in(before, key)

  claim after.counters[from..to].sum()
    == before.counters[from..to].sum()
      + if from <= slot.bucket < to { slot.sign * copies } else { 0 }

  if from < to { range_moves(before, after, key, copies, from, to - 1) }
}

proof fn sums_fold(
  ours: Row,
  theirs: Row,
  sum: Row,
  small_ours: Row,
  small_theirs: Row,
  small_sum: Row,
) {
  require counters.lines_up(ours, theirs) and counters.lines_up(small_ours, small_theirs)
  require counters.is_folded(ours, small_ours) and counters.is_folded(theirs, small_theirs)
  require counters.is_sum(ours, theirs, sum)
    and counters.is_sum(small_ours, small_theirs, small_sum)

  claim counters.is_folded(sum, small_sum)
}

fn without(take tracked: Counts, key: AnyKey) -> Counts {
  tracked.swap_remove(key)
  tracked
}

fn insert(edit sketch: Sketch, entry: Entry) {
  match entry.key {
    :bytes(key) => sketch.insert(key, entry.count)
    :number(key) => sketch.insert_int(key, entry.count)
  }
}

fn delete(edit sketch: Sketch, entry: Entry) {
  match entry.key {
    :bytes(key) => sketch.delete(key, entry.count)
    :number(key) => sketch.delete_int(key, entry.count)
  }
}

// It leaves the argument out, so that the laws cover its default.
fn track_without_frequency(edit sketch: Sketch, key: AnyKey) {
  match key {
    :bytes(text) => sketch.track(text)
    :number(number) => sketch.track_int(number)
  }
}

// Whether each counter and count has gained what was inserted into it, and lost what was deleted.
spec fn differs_by(start: Sketch, now: Sketch, steps: [Step]) -> Bool {
  now.shape == start.shape
    and now.key_hash == start.key_hash
    and now.total == start.total + steps.sum(step => change(step))
    and (every key: AnyKey {
      count_moved(start.tracked, now.tracked, key, net_change(key, steps))
    })
    and every at, row in start.rows {
      now.rows[at].hash == row.hash and every bucket, counter in row.counters {
        now.rows[at].counters[bucket] == counter + effect(start, row, bucket, steps)
      }
    }
}

spec fn differs_by_one(start: Sketch, now: Sketch, step: Step) -> Bool {
  now.shape == start.shape
    and now.total == start.total + change(step)
    and (every key: AnyKey {
      count_moved(start.tracked, now.tracked, key, change_to(key, step))
    })
    and every at, row in start.rows {
      every bucket, counter in row.counters {
        now.rows[at].counters[bucket] == counter + step_effect(start, row, bucket, step)
      }
    }
}

// A key that's tracked stays so, and its count has moved this far. One that isn't still isn't.
spec fn count_moved(start: Counts, now: Counts, key: AnyKey, by_copies: Int) -> Bool {
  match start.get(key) {
    some(count) => now.get(key) is some(later) and later == count + by_copies
    none => now.get(key) is none
  }
}

// What these steps add to one counter.
spec fn effect(sketch: Sketch, row: Row, bucket: Int, steps: [Step]) -> Int {
  steps.sum(step => step_effect(sketch, row, bucket, step))
}

spec fn step_effect(sketch: Sketch, row: Row, bucket: Int, step: Step) -> Int {
  inserted = entry_effect(sketch, row, bucket, step.entry)
  if step.is_deletion { -inserted } else { inserted }
}

spec fn entry_effect(sketch: Sketch, row: Row, bucket: Int, entry: Entry) -> Int {
  if sketch.tracked.has(entry.key) { return 0 }
  counters.effect(row, bucket, keys.fingerprint_of(sketch.key_hash, entry.key), entry.count)
}

// What these steps add to one key's frequency.
spec fn net_change(key: AnyKey, steps: [Step]) -> Int { steps.sum(step => change_to(key, step)) }

spec fn change_to(key: AnyKey, step: Step) -> Int {
  if step.entry.key == key { change(step) } else { 0 }
}

spec fn copies_of(key: AnyKey, entries: [Entry]) -> Int {
  entries.sum(entry => if entry.key == key { entry.count } else { 0 })
}

spec fn change(step: Step) -> Int {
  if step.is_deletion { -step.entry.count } else { step.entry.count }
}

spec fn copies_in(steps: [Step]) -> Int { steps.sum(step => step.entry.count) }

// Whether the total, every count and every counter could move this far either way. An empty sketch
// has room for 2^63 - 1 copies.
spec fn has_room_for(sketch: Sketch, copies: Int) -> Bool {
  sketch.total.abs() + copies <= Int.max_value()
    and (every key: AnyKey {
      count_in(sketch.tracked, key).abs() + copies <= Int.max_value()
    })
    and every row in sketch.rows {
      every counter in row.counters { counter.abs() + copies <= Int.max_value() }
    }
}

spec fn has_used_at_most(start: Sketch, now: Sketch, copies: Int) -> Bool {
  every left: Int {
    if has_room_for(start, copies + left) { has_room_for(now, left) }
  }
}

spec fn key_of(call: Call) -> AnyKey {
  match call {
    :step(step) => step.entry.key
    :track(key, _) | :release(key) => key
  }
}

// What a call adds to a key's true frequency.
spec fn added_to(key: AnyKey, call: Call) -> Int {
  if call is :step(step) { change_to(key, step) } else { 0 }
}

spec fn count_in(tracked: Counts, key: AnyKey) -> Int { tracked.get(key) else 0 }

// Whether releasing all of the first sketch's keys would give the second's total and counters.
spec fn releases_to(tracking: Sketch, plain: Sketch) -> Bool {
  tracking.shape == plain.shape and tracking.total == plain.total and every at, row in plain.rows {
    every bucket, counter in row.counters { released_counter(tracking, at, bucket) == counter }
  }
}

spec fn released_counter(sketch: Sketch, at: Int, bucket: Int) -> Int {
  require 0 <= at < sketch.shape.rows and 0 <= bucket < sketch.shape.buckets

  sketch.rows[at].counters[bucket]
    + held_back(sketch.tracked, sketch.key_hash, sketch.rows[at], bucket)
}

// What these counts would add to one counter.
spec fn held_back(tracked: Counts, hash: KeyHash, row: Row, bucket: Int) -> Int {
  tracked.entry_list()
    .sum(entry => counters.effect(row, bucket, keys.fingerprint_of(hash, entry.key), entry.value))
}

spec fn effect_of_copies(sketch: Sketch, at: Int, bucket: Int, key: AnyKey, copies: Int) -> Int {
  require 0 <= at < sketch.shape.rows

  counters.effect(sketch.rows[at], bucket, keys.fingerprint_of(sketch.key_hash, key), copies)
}

// How many copies of its key a call puts into the counters.
spec fn copies_to_counters(tracked: Counts, call: Call) -> Int {
  match call {
    :step(step) => if tracked.has(step.entry.key) { 0 } else { change(step) }
    :track(_, none) => 0
    :track(key, some(frequency)) => count_in(tracked, key) - frequency
    :release(key) => count_in(tracked, key)
  }
}

// Whether the two sketches hold the same stream, with the second's counters gathered from the
// first's.
spec fn folds_to(large: Sketch, small: Sketch) -> Bool {
  small.shape.seed == large.shape.seed
    and small.shape.rows <= large.shape.rows
    and large.shape.buckets % small.shape.buckets == 0
    and small.total == large.total
    and (every key: AnyKey { small.tracked.get(key) == large.tracked.get(key) })
    and every at, row in small.rows { counters.is_folded(large.rows[at], row) }
}
