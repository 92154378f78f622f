// Deleting what was inserted restores the sketch.

part of proved

// A deletion straight after its insertion is never refused, and restores the whole sketch.
pub fn insert_then_delete(edit sketch: Sketch, entry: Entry) {
  claim succeeds and sketch == old sketch

  insert(edit sketch, entry) catch _ { return }
  delete(edit sketch, entry)
}

// Nor are any number of deletions that undo their insertions in reverse order.
pub fn insert_all_then_delete_in_reverse(edit sketch: Sketch, entries: [Entry]) {
  claim succeeds and sketch == old sketch
  claim terminates

  if entries.is_empty() { return }
  insert(edit sketch, entries[0]) catch _ { return }
  spec inserted = sketch

  // allow(deep-input): it's only proved, and never run
  insert_all_then_delete_in_reverse(edit sketch, entries[1..])
  proof equal_by_counts(inserted.tracked, sketch.tracked)
  delete(edit sketch, entries[0])
}

// However many keys are inserted, deleting them in any order restores the whole sketch.
pub fn insert_all_then_delete_all(edit sketch: Sketch, inserted: [Entry], deleted: [Entry]) {
  proved require is_permutation(inserted, deleted)

  claim if succeeds { sketch == old sketch }
  claim if has_room_for(old sketch, 2 * inserted.sum(entry => entry.count)) { succeeds }

  insertions = inserted.map(entry => Step { entry, is_deletion: false })
  deletions = deleted.map(entry => Step { entry, is_deletion: true })

  // Each deletion's effect is the opposite of its insertion's.
  prove insertions.sum(step => change(step)) == inserted.sum(entry => entry.count)
  prove deletions.sum(step => change(step)) == -deleted.sum(entry => entry.count)
  prove every row in sketch.rows {
    every bucket in 0..row.counters.size {
      steps_effect(sketch, row, bucket, insertions)
          == inserted.sum(entry => entry_effect(sketch, row, bucket, entry))
        and steps_effect(sketch, row, bucket, deletions)
          == -deleted.sum(entry => entry_effect(sketch, row, bucket, entry))
    }
  }

  prove every key: AnyKey {
    net_change(key, insertions) == copies_of(key, inserted)
      and net_change(key, deletions) == -copies_of(key, deleted)
  }

  prove every key: AnyKey { copies_of(key, inserted) == copies_of(key, deleted) }

  spec start = sketch
  take_steps(edit sketch, insertions)
  spec full = sketch
  take_steps(edit sketch, deletions)

  // Neither the deletions' order nor the counters that they start from changes their effect.
  prove every row in start.rows {
    every bucket in 0..row.counters.size {
      inserted.sum(entry => entry_effect(start, row, bucket, entry))
        == deleted.sum(entry => entry_effect(start, row, bucket, entry))
    }
  }

  prove every at, row in start.rows {
    every bucket in 0..row.counters.size {
      steps_effect(full, full.rows[at], bucket, deletions)
        == steps_effect(start, row, bucket, deletions)
    }
  } by {
    same_steps_effect(full, start, at, bucket, deletions)
  }

  proof equal_by_counts(sketch.tracked, start.tracked)
}

proof fn same_steps_effect(ours: Sketch, theirs: Sketch, at: Int, bucket: Int, steps: [Step]) {
  require ours.shape == theirs.shape and 0 <= at < ours.shape.rows
  require every key: AnyKey { ours.tracked.has(key) == theirs.tracked.has(key) }

  claim steps_effect(ours, ours.rows[at], bucket, steps)
    == steps_effect(theirs, theirs.rows[at], bucket, steps)

  sum_same(
    steps,
    step => step_effect(ours, ours.rows[at], bucket, step),
    step => step_effect(theirs, theirs.rows[at], bucket, step),
  )
}

spec fn copies_of(key: AnyKey, entries: [Entry]) -> Int {
  entries.sum(entry => if entry.key == key { entry.count } else { 0 })
}
