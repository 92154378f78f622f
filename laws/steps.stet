// A step is an insertion or a deletion. The laws on undoing and order are about any list of steps.

part of proved

pub data Entry { key: AnyKey, count: Count }
pub data Step { entry: Entry, is_deletion: Bool }

fn take_steps(edit sketch: Sketch, steps: [Step]) {
  claim if succeeds { differs_by(old sketch, sketch, steps) }
  claim if has_room_for(old sketch, copies_in(steps)) { succeeds }
  claim if succeeds { has_used_at_most(old sketch, sketch, copies_in(steps)) }

  spec start = sketch
  for done, step in steps {
    // The prover can find this one, but it's what the loop is about.
    invariant differs_by(start, sketch, steps[..done])
    invariant has_used_at_most(start, sketch, copies_in(steps[..done]))

    spec before = sketch
    take_step(edit sketch, step)
    proof one_more_step(start, before, sketch, steps, done)
  }
}

fn take_step(edit sketch: Sketch, step: Step) {
  claim if succeeds { differs_by_one(old sketch, sketch, step) }
  claim if has_room_for(old sketch, step.entry.count) { succeeds }
  claim if succeeds { has_used_at_most(old sketch, sketch, step.entry.count) }

  if step.is_deletion { delete(edit sketch, step.entry) } else { insert(edit sketch, step.entry) }
}

fn insert(edit sketch: Sketch, entry: Entry) {
  match entry.key {
    :bytes(key) => sketch.insert(key, entry.count)
    :number(key) => sketch.insert_int(key, entry.count)
  }
}

fn delete(edit sketch: Sketch, entry: Entry) {
  match entry.key {
    :bytes(key) => sketch.delete(key, entry.count)
    :number(key) => sketch.delete_int(key, entry.count)
  }
}

proof fn one_more_step(start: Sketch, before: Sketch, after: Sketch, steps: [Step], done: Int) {
  require 0 <= done < steps.size
  require differs_by(start, before, steps[..done]) and differs_by_one(before, after, steps[done])

  claim differs_by(start, after, steps[..done + 1])

  prove every key: AnyKey {
    net_change(key, steps[..done + 1])
      == net_change(key, steps[..done]) + change_to(key, steps[done])
  }

  prove every row in start.rows {
    every bucket in 0..row.counters.size {
      steps_effect(start, row, bucket, steps[..done + 1])
        == steps_effect(start, row, bucket, steps[..done])
          + step_effect(start, row, bucket, steps[done])
    }
  }
}

proof fn equal_by_counts(ours: Counts, theirs: Counts) {
  claim (ours == theirs) == every key: AnyKey { ours.get(key) == theirs.get(key) }
}

// Whether each counter and count has gained what was inserted into it, and lost what was deleted.
spec fn differs_by(start: Sketch, now: Sketch, steps: [Step]) -> Bool {
  now.shape == start.shape
    and now.key_hash == start.key_hash
    and now.total == start.total + steps.sum(step => change(step))
    and (every key: AnyKey {
      count_moved(start.tracked, now.tracked, key, net_change(key, steps))
    })
    and every at, row in start.rows {
      now.rows[at].hash == row.hash and every bucket, counter in row.counters {
        now.rows[at].counters[bucket] == counter + steps_effect(start, row, bucket, steps)
      }
    }
}

spec fn differs_by_one(start: Sketch, now: Sketch, step: Step) -> Bool {
  now.shape == start.shape
    and now.total == start.total + change(step)
    and (every key: AnyKey {
      count_moved(start.tracked, now.tracked, key, change_to(key, step))
    })
    and every at, row in start.rows {
      every bucket, counter in row.counters {
        now.rows[at].counters[bucket] == counter + step_effect(start, row, bucket, step)
      }
    }
}

// A key that's tracked stays so, and its count has moved this far. One that isn't still isn't.
spec fn count_moved(start: Counts, now: Counts, key: AnyKey, by_copies: Int) -> Bool {
  match start.get(key) {
    some(count) => now.get(key) is some(later) and later == count + by_copies
    none => now.get(key) is none
  }
}

// What these steps add to one counter.
spec fn steps_effect(sketch: Sketch, row: Row, bucket: Int, steps: [Step]) -> Int {
  steps.sum(step => step_effect(sketch, row, bucket, step))
}

spec fn step_effect(sketch: Sketch, row: Row, bucket: Int, step: Step) -> Int {
  inserted = entry_effect(sketch, row, bucket, step.entry)
  if step.is_deletion { -inserted } else { inserted }
}

// A tracked key's copies go to its count, and not to the counters.
spec fn entry_effect(sketch: Sketch, row: Row, bucket: Int, entry: Entry) -> Int {
  if sketch.tracked.has(entry.key) { return 0 }
  key_effect(sketch.key_hash, row, bucket, entry.key, entry.count)
}

// What these steps add to one key's frequency.
spec fn net_change(key: AnyKey, steps: [Step]) -> Int { steps.sum(step => change_to(key, step)) }

spec fn change_to(key: AnyKey, step: Step) -> Int {
  if step.entry.key == key { change(step) } else { 0 }
}

spec fn change(step: Step) -> Int {
  if step.is_deletion { -step.entry.count } else { step.entry.count }
}

spec fn copies_in(steps: [Step]) -> Int { steps.sum(step => step.entry.count) }

// Whether the total, every count and every counter could move this far either way. An empty sketch
// has room for 2^63 - 1 copies.
spec fn has_room_for(sketch: Sketch, copies: Int) -> Bool {
  sketch.total.abs() + copies <= Int.max_value()
    and (every key: AnyKey {
      count_in(sketch.tracked, key).abs() + copies <= Int.max_value()
    })
    and every row in sketch.rows {
      every counter in row.counters { counter.abs() + copies <= Int.max_value() }
    }
}

spec fn has_used_at_most(start: Sketch, now: Sketch, copies: Int) -> Bool {
  every left: Int {
    if has_room_for(start, copies + left) { has_room_for(now, left) }
  }
}
