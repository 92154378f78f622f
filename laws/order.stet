// The order of insertions and deletions doesn't matter.

part of proved

// The same insertions and deletions give the same sketch, in whatever order they're mixed.
pub fn take_steps_in_two_orders(
  edit ours: Sketch,
  edit theirs: Sketch,
  steps: [Step],
  mixed: [Step],
) {
  proved require ours == theirs and is_permutation(steps, mixed)

  claim if succeeds { ours == theirs }
  claim if has_room_for(old ours, copies_in(steps)) { succeeds }

  proof equal_by_counts(ours.tracked, theirs.tracked)
  prove every key: AnyKey { net_change(key, steps) == net_change(key, mixed) }
  prove every row in ours.rows {
    every bucket in 0..row.counters.size {
      steps_effect(ours, row, bucket, steps) == steps_effect(theirs, row, bucket, steps)
    }
  }

  prove every row in ours.rows {
    every bucket in 0..row.counters.size {
      steps_effect(theirs, row, bucket, steps) == steps_effect(theirs, row, bucket, mixed)
    }
  }

  take_steps(edit ours, steps)
  take_steps(edit theirs, mixed)
  proof equal_by_counts(ours.tracked, theirs.tracked)
}
