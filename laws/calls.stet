// A call is a step, or the tracking or release of a key. The laws on tracking and shrinking are
// about any list of calls.

part of proved

pub type Call = step(Step) | track(AnyKey, Int?) | release(AnyKey)

fn make_call(edit sketch: Sketch, call: Call) {
  spec before = old sketch
  spec named = key_of(call)

  // These two say what happens to the counts. They're all that `track_then_make_calls` needs, and
  // `track_then_release_all` and `build_at_two_sizes` need them too.
  claim if succeeds {
    sketch.shape == before.shape and counts.only_differ_at(before.tracked, sketch.tracked, named)
  }

  claim if succeeds {
    match call {
      :step(step) => sketch.tracked.has(named) == before.tracked.has(named)
        and if before.tracked.has(named) {
          count_in(sketch.tracked, named) == count_in(before.tracked, named) + change(step)
        }
      :track(_, some(frequency)) => sketch.tracked.get(named) == frequency
      :track(_, none) => sketch.tracked.get(named) == count_in(before.tracked, named)
      :release(_) => not sketch.tracked.has(named)
    }
  }

  // These two say what happens to the total and the counters. `track_then_release_all` and
  // `build_at_two_sizes` need them, since they compare whole sketches.
  claim if succeeds { sketch.total == before.total + added_to(named, call) }
  claim if succeeds {
    fingerprint = keys.fingerprint_of(before.key_hash, named)
    every at, row in sketch.rows {
      counters.is_moved(before.rows[at], row, fingerprint, copies_to_counters(before.tracked, call))
    }
  }

  match call {
    :step(step) => take_step(edit sketch, step)
    :track(key, none) => track_without_frequency(edit sketch, key)
    :track(:bytes(key), some(frequency)) => sketch.track(key, frequency)
    :track(:number(key), some(frequency)) => sketch.track_int(key, frequency)
    :release(:bytes(key)) => sketch.release(key)
    :release(:number(key)) => sketch.release_int(key)
  }
}

// It leaves the argument out, so that the laws cover its default.
fn track_without_frequency(edit sketch: Sketch, key: AnyKey) {
  match key {
    :bytes(text) => sketch.track(text)
    :number(number) => sketch.track_int(number)
  }
}

spec fn key_of(call: Call) -> AnyKey {
  match call {
    :step(step) => step.entry.key
    :track(key, _) | :release(key) => key
  }
}

// What a call adds to a key's true frequency.
spec fn added_to(key: AnyKey, call: Call) -> Int {
  if call is :step(step) { change_to(key, step) } else { 0 }
}

// How many copies of its key a call puts into the counters.
spec fn copies_to_counters(tracked: Counts, call: Call) -> Int {
  match call {
    :step(step) => if tracked.has(step.entry.key) { 0 } else { change(step) }
    :track(_, none) => 0
    :track(key, some(frequency)) => count_in(tracked, key) - frequency
    :release(key) => count_in(tracked, key)
  }
}
