// The private work behind the estimates.

part of joinsize

// How far off the median of this shape's rows can be, as a share of the estimate's scale.
fn Shape.relative_error(self, risk: F64) -> F64 { margins.relative_error(@rows, @buckets, risk) }

// A join's margin rests on three medians, which share the risk: its own, and each side's self-join.
fn join_risk(confidence: Confidence) -> F64 { (1.0 - confidence) / 3.0 }

// A key that only we track is in their counters, so it can only meet them in ours.
fn Sketch.rest_beside(self, other: Sketch) -> Rest {
  claim identical(result.rows, @rows)
  claim if @tracked.is_empty() { result.released.is_empty() }
  claim every row in @rows {
    every bucket in 0..row.counters.size {
      rest.released_effect(result.released, row, bucket) == @tracked.entry_list().sum(entry => {
        if other.tracked.has(entry.key) {
          0
        } else {
          key_effect(@key_hash, row, bucket, entry.key, entry.value)
        }
      })
    }
  }

  released = counts.unshared(@tracked, other.tracked)
    .map((key, count) => Released { key: key.fingerprint(@key_hash), count })
  Rest { rows: @rows, released }
}

fn Sketch.untracked_self_join(self) -> F64 {
  claim identical(result, @plain_join_spec(self))

  untracked = Rest { rows: @rows, released: [] }
  untracked.median_sum(untracked, :product)
}

fn Sketch.frequency_of(self, key: AnyKey, confidence: Confidence) -> Estimate {
  claim @is_frequency_of(key, confidence, result)

  if @tracked.get(key) is some(count) { return estimates.label(F64(count), 0.0) }
  estimates.label(@median_counter(key), @frequency_margin(confidence))
}

fn Sketch.median_counter(self, key: AnyKey) -> F64 {
  fingerprint = key.fingerprint(@key_hash)
  margins.median(@rows.map(row => row.signed_counter(fingerprint)))
}

// A key's frequency is the size of a join with one copy of it, whose own self-join size is 1. So it
// has that join's margin, which is the same for every key.
fn Sketch.frequency_margin(self, confidence: Confidence) -> F64 {
  error = @shape.relative_error(join_risk(confidence))
  margins.margin(@untracked_self_join().sqrt(), error)
}
