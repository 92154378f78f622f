// A shrunk sketch is the one that was small from the start.

part of proved

// Shrinking gives the sketch that the same calls would have made at the smaller size, and isn't
// refused if none of those were.
pub fn build_at_two_sizes(large_shape: Shape, small_shape: Shape, calls: [Call]) -> Bool {
  proved require small_shape.seed == large_shape.seed and small_shape.rows <= large_shape.rows
  proved require large_shape.buckets % small_shape.buckets == 0

  claim never fails CannotShrink
  claim if succeeds { result }

  var large = Sketch(large_shape), small = Sketch(small_shape)
  for call in calls {
    // The prover can find this one, but it's why the law holds.
    invariant folds_to(large, small)

    make_call_on_both(edit large, edit small, call)
  }

  shrinks_to(large, small)
}

// Merging two shrunk sketches gives what shrinking their merge does.
pub fn merge_at_two_sizes(edit large: Sketch, other: Sketch, smaller: Shape) -> Bool {
  claim if succeeds { result }

  var small = large.shrunk_to(smaller.rows, smaller.buckets)
  small_other = other.shrunk_to(smaller.rows, smaller.buckets)
  spec large_before = large
  spec small_before = small
  large.merge(other)
  small.merge(small_other)
  prove every at, row in small.rows { counters.is_folded(large.rows[at], row) } by {
    sums_fold(
      large_before.rows[at],
      other.rows[at],
      large.rows[at],
      small_before.rows[at],
      small_other.rows[at],
      row,
    )
  }

  shrinks_to(large, small) catch _ { false }
}

fn shrinks_to(large: Sketch, small: Sketch) -> Bool {
  claim if folds_to(large, small) { succeeds and result }

  large.shrunk_to(small.shape.rows, small.shape.buckets) == small
}

fn make_call_on_both(edit large: Sketch, edit small: Sketch, call: Call) {
  proved require folds_to(large, small)

  claim if succeeds {
    large.shape == old large.shape and small.shape == old small.shape
  }

  claim if succeeds { folds_to(large, small) }

  spec large_before = large
  spec small_before = small
  spec key = keys.fingerprint_of(large.key_hash, key_of(call))
  spec copies = copies_to_counters(large.tracked, call)
  make_call(edit large, call)
  make_call(edit small, call)
  prove every at, row in small.rows { counters.is_folded(large.rows[at], row) } by {
    move_folds(large_before.rows[at], large.rows[at], small_before.rows[at], row, key, copies)
  }
}

proof fn move_folds(
  large: Row,
  large_after: Row,
  small: Row,
  small_after: Row,
  key: Fingerprint,
  copies: Int,
) {
  require counters.is_folded(large, small)
  require counters.is_moved(large, large_after, key, copies)
  require counters.is_moved(small, small_after, key, copies)

  claim counters.is_folded(large_after, small_after)

  hashing.buckets_nest(large.hash, key, small.counters.size, large.counters.size)
  prove every bucket in 0..small.counters.size {
    counters.run_sum(large_after, small.counters.size, bucket)
      == counters.run_sum(large, small.counters.size, bucket)
        + counters.effect(small, bucket, key, copies)
  } by {
    width = large.counters.size / small.counters.size
    range_moves(large, large_after, key, copies, bucket * width, (bucket + 1) * width)
  }
}

proof fn range_moves(before: Row, after: Row, key: Fingerprint, copies: Int, from: Int, to: Int) {
  require counters.is_moved(before, after, key, copies) and 0 <= from <= to <= before.counters.size

  spec slot = counters.slot_in(before, key)

  claim after.counters[from..to].sum()
    == before.counters[from..to].sum()
      + if from <= slot.bucket < to { slot.sign * copies } else { 0 }

  if from < to { range_moves(before, after, key, copies, from, to - 1) }
}

proof fn sums_fold(
  ours: Row,
  theirs: Row,
  sum: Row,
  small_ours: Row,
  small_theirs: Row,
  small_sum: Row,
) {
  require counters.lines_up(ours, theirs) and counters.lines_up(small_ours, small_theirs)
  require counters.is_folded(ours, small_ours) and counters.is_folded(theirs, small_theirs)
  require counters.is_sum(ours, theirs, sum)
    and counters.is_sum(small_ours, small_theirs, small_sum)

  claim counters.is_folded(sum, small_sum)
}

// Whether the two sketches hold the same stream, with the second's counters gathered from the
// first's.
spec fn folds_to(large: Sketch, small: Sketch) -> Bool {
  small.shape.seed == large.shape.seed
    and small.shape.rows <= large.shape.rows
    and large.shape.buckets % small.shape.buckets == 0
    and small.total == large.total
    and (every key: AnyKey { small.tracked.get(key) == large.tracked.get(key) })
    and every at, row in small.rows { counters.is_folded(large.rows[at], row) }
}
