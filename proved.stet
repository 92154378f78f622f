// Laws about several calls. This file is only here for its proofs, and users can't import it.

import bytes
import ./counters { Row }
import ./hashing { Fingerprint, KeyHash }
import ./joinsize { AnyKey, Count, Sketch }

pub data Entry { key: AnyKey, count: Count }
pub data Step { entry: Entry, is_deletion: Bool }

// A deletion straight after its insertion is never refused, and restores the whole sketch.
pub fn insert_then_delete(edit sketch: Sketch, entry: Entry) {
  claim succeeds and sketch == old sketch

  insert(edit sketch, entry) catch _ { return }
  delete(edit sketch, entry)
}

// Nor are any number of deletions that undo their insertions in reverse order.
pub fn insert_all_then_delete_in_reverse(edit sketch: Sketch, entries: [Entry]) {
  claim succeeds and sketch == old sketch
  claim terminates

  if entries.is_empty() { return }
  insert(edit sketch, entries[0]) catch _ { return }

  // allow(deep-input): it's only proved, and never run
  insert_all_then_delete_in_reverse(edit sketch, entries[1..])
  delete(edit sketch, entries[0])
}

// However many keys are inserted, deleting them in any order restores the whole sketch.
pub fn insert_all_then_delete_all(edit sketch: Sketch, inserted: [Entry], deleted: [Entry]) {
  proved require is_permutation(inserted, deleted)

  claim if succeeds { sketch == old sketch }
  claim if has_room_for(old sketch, 2 * inserted.sum(entry => entry.count)) { succeeds }

  insertions = inserted.map(entry => Step { entry, is_deletion: false })
  deletions = deleted.map(entry => Step { entry, is_deletion: true })

  // Each deletion's effect is the opposite of its insertion's.
  prove insertions.sum(step => change(step)) == inserted.sum(entry => entry.count)
  prove deletions.sum(step => change(step)) == -deleted.sum(entry => entry.count)
  prove every row in sketch.rows {
    every bucket in 0..row.counters.size {
      effect(sketch.key_hash, row, bucket, insertions)
          == inserted.sum(entry => entry_effect(sketch.key_hash, row, bucket, entry))
        and effect(sketch.key_hash, row, bucket, deletions)
          == -deleted.sum(entry => entry_effect(sketch.key_hash, row, bucket, entry))
    }
  }

  spec start = sketch
  take_steps(edit sketch, insertions)
  spec full = sketch
  take_steps(edit sketch, deletions)

  // Neither the deletions' order nor the counters that they start from changes their effect.
  prove every row in start.rows {
    every bucket in 0..row.counters.size {
      inserted.sum(entry => entry_effect(start.key_hash, row, bucket, entry))
        == deleted.sum(entry => entry_effect(start.key_hash, row, bucket, entry))
    }
  }

  prove every at, row in start.rows {
    every bucket in 0..row.counters.size {
      effect(full.key_hash, full.rows[at], bucket, deletions)
        == effect(start.key_hash, row, bucket, deletions)
    }
  }
}

// The same insertions and deletions give the same sketch, in whatever order they're mixed.
pub fn take_steps_in_two_orders(
  edit ours: Sketch,
  edit theirs: Sketch,
  steps: [Step],
  mixed: [Step],
) {
  proved require ours == theirs and is_permutation(steps, mixed)

  claim if succeeds { ours == theirs }
  claim if has_room_for(old ours, copies_in(steps)) { succeeds }

  take_steps(edit ours, steps)
  take_steps(edit theirs, mixed)
}

// A sketch that's saved and then loaded is the same sketch.
pub proof fn loads_as_saved(sketch: Sketch) {
  claim Sketch.from_stand_in(sketch.stand_in()) == sketch
  claim bytes.try_decode<Sketch>(bytes.encode(sketch)) == sketch
}

fn take_steps(edit sketch: Sketch, steps: [Step]) {
  claim if succeeds { differs_by(old sketch, sketch, steps) }
  claim if has_room_for(old sketch, copies_in(steps)) { succeeds }
  claim if succeeds { has_used_at_most(old sketch, sketch, copies_in(steps)) }

  spec start = sketch
  for done, step in steps {
    invariant differs_by(start, sketch, steps[..done])
    invariant has_used_at_most(start, sketch, copies_in(steps[..done]))

    if step.is_deletion { delete(edit sketch, step.entry) } else { insert(edit sketch, step.entry) }
  }
}

fn insert(edit sketch: Sketch, entry: Entry) {
  match entry.key {
    :bytes(key) => sketch.insert(key, entry.count)
    :number(key) => sketch.insert_int(key, entry.count)
  }
}

fn delete(edit sketch: Sketch, entry: Entry) {
  match entry.key {
    :bytes(key) => sketch.delete(key, entry.count)
    :number(key) => sketch.delete_int(key, entry.count)
  }
}

// Whether each counter has gained what was inserted into it, and lost what was deleted from it.
spec fn differs_by(start: Sketch, now: Sketch, steps: [Step]) -> Bool {
  now.shape == start.shape
    and now.key_hash == start.key_hash
    and now.total == start.total + steps.sum(step => change(step))
    and every at, row in start.rows {
      now.rows[at].hash == row.hash and every bucket, counter in row.counters {
        now.rows[at].counters[bucket] == counter + effect(start.key_hash, row, bucket, steps)
      }
    }
}

// What these steps add to one counter.
spec fn effect(hash: KeyHash, row: Row, bucket: Int, steps: [Step]) -> Int {
  steps.sum(step => {
    inserted = entry_effect(hash, row, bucket, step.entry)
    if step.is_deletion { -inserted } else { inserted }
  })
}

spec fn entry_effect(hash: KeyHash, row: Row, bucket: Int, entry: Entry) -> Int {
  slot = counters.slot_in(row, fingerprint(hash, entry.key))
  if slot.bucket == bucket { slot.sign * entry.count } else { 0 }
}

spec fn change(step: Step) -> Int {
  if step.is_deletion { -step.entry.count } else { step.entry.count }
}

spec fn fingerprint(hash: KeyHash, key: AnyKey) -> Fingerprint {
  match key {
    :bytes(text) => hash.of_bytes(text)
    :number(number) => hash.of_int(number)
  }
}

spec fn copies_in(steps: [Step]) -> Int { steps.sum(step => step.entry.count) }

// Whether the total and every counter could move this far either way. An empty sketch has room for
// 2^63 - 1 copies.
spec fn has_room_for(sketch: Sketch, copies: Int) -> Bool {
  sketch.total.abs() + copies <= Int.max_value() and every row in sketch.rows {
    every counter in row.counters { counter.abs() + copies <= Int.max_value() }
  }
}

spec fn has_used_at_most(start: Sketch, now: Sketch, copies: Int) -> Bool {
  every left: Int {
    if has_room_for(start, copies + left) { has_room_for(now, left) }
  }
}
