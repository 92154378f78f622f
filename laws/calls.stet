// A call is a step, or the tracking or release of a key. The laws on tracking and shrinking are
// about any list of calls.

part of proved

pub type Call = step(Step) | track(AnyKey, Int?) | release(AnyKey)

fn make_call(edit sketch: Sketch, call: Call) {
  spec before = old sketch
  spec named = key_of(call)

  claim if succeeds {
    sketch.shape == before.shape and counts.only_differ_at(before.tracked, sketch.tracked, named)
  }

  claim if succeeds {
    match call {
      :step(step) => sketch.tracked.has(named) == before.tracked.has(named)
        and if before.tracked.has(named) {
          count_in(sketch.tracked, named) == count_in(before.tracked, named) + change(step)
        }
      :track(_, some(frequency)) => sketch.tracked.get(named) == frequency
      :track(_, none) => sketch.tracked.get(named) == count_in(before.tracked, named)
      :release(_) => not sketch.tracked.has(named)
    }
  }

  claim if succeeds { sketch.total == before.total + added_to(named, call) }
  claim if succeeds {
    every at, row in before.rows {
      every bucket in 0..row.counters.size {
        released_counter(sketch, at, bucket)
          == released_counter(before, at, bucket)
            + key_effect(before.key_hash, row, bucket, named, added_to(named, call))
      }
    }
  }

  claim if succeeds {
    fingerprint = keys.fingerprint_of(before.key_hash, named)
    every at, row in sketch.rows {
      counters.is_moved(before.rows[at], row, fingerprint, copies_to_counters(before.tracked, call))
    }
  }

  spec start = sketch
  match call {
    :step(step) => take_step(edit sketch, step)
    :track(key, none) => track_without_frequency(edit sketch, key)
    :track(:bytes(key), some(frequency)) => sketch.track(key, frequency)
    :track(:number(key), some(frequency)) => sketch.track_int(key, frequency)
    :release(:bytes(key)) => sketch.release(key)
    :release(:number(key)) => sketch.release_int(key)
  }

  prove every row in start.rows {
    every bucket in 0..row.counters.size {
      tracked_effect(sketch.tracked, start.key_hash, row, bucket)
        == tracked_effect(start.tracked, start.key_hash, row, bucket) + key_effect(
          start.key_hash,
          row,
          bucket,
          key_of(call),
          count_in(sketch.tracked, key_of(call)) - count_in(start.tracked, key_of(call)),
        )
    }
  } by {
    one_count_changes(start.tracked, sketch.tracked, key_of(call), start.key_hash, row, bucket)
  }
}

// It leaves the argument out, so that the laws cover its default.
fn track_without_frequency(edit sketch: Sketch, key: AnyKey) {
  match key {
    :bytes(text) => sketch.track(text)
    :number(number) => sketch.track_int(number)
  }
}

spec fn key_of(call: Call) -> AnyKey {
  match call {
    :step(step) => step.entry.key
    :track(key, _) | :release(key) => key
  }
}

// What a call adds to a key's true frequency.
spec fn added_to(key: AnyKey, call: Call) -> Int {
  if call is :step(step) { change_to(key, step) } else { 0 }
}

// How many copies of its key a call puts into the counters.
spec fn copies_to_counters(tracked: Counts, call: Call) -> Int {
  match call {
    :step(step) => if tracked.has(step.entry.key) { 0 } else { change(step) }
    :track(_, none) => 0
    :track(key, some(frequency)) => count_in(tracked, key) - frequency
    :release(key) => count_in(tracked, key)
  }
}
