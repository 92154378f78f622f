// The part of a stream that an estimate can't count exactly.

import math
import ./counters { Row }
import ./hashing { Fingerprint }
import ./margins

// A sketch's rows, and the tracked keys that are to be read as if they'd been released into them.
pub data Rest { rows: [Row], released: List<Released> } where rows.size > 0

pub data Released { key: Fingerprint, count: Int }

// It has room for a counter and any number of counts, so that reading them never overflows.
type WideCounter = i128 where -(1 << 120) <= it <= 1 << 120

// What a row's sum adds up for each pair of matching counters. Products estimate a join, and
// squared differences the square of a distance.
pub type Term = product | squared_difference

// Returns the median of the rows' sums. It's inline, so that each caller only pays for its own
// term.
pub inline fn Rest.median_sum(self, other: Rest, term: Term) -> F64 {
  proved require @lines_up(other)

  claim identical(result, @median_sum_spec(other, term))

  margins.median(List.filled_by(@rows.size, at => @row_sum(other, term, at)))
}

// With nothing released, this reads the rows where they are, which is far faster. Otherwise it does
// the same sum on wider copies, and so gives just what releasing the keys would have.
inline fn Rest.row_sum(self, other: Rest, term: Term, at: Size) -> F64 {
  proved require @lines_up(other) and at < @rows.size

  if @released.is_empty() and other.released.is_empty() {
    return match term {
      :product => @rows[at].sum_of_products(other.rows[at])
      :squared_difference => @rows[at].sum_of_squared_differences(other.rows[at])
    }
  }

  math.sum_of_pairs(@wide_row(at), other.wide_row(at), (ours, theirs) => term.of(ours, theirs))
}

fn Term.of(self, ours: WideCounter, theirs: WideCounter) -> F64 {
  match self {
    :product => F64(ours) * F64(theirs)
    :squared_difference => {
      // It subtracts before it rounds, so that a small difference between huge counters isn't lost.
      difference = F64(ours - theirs)
      difference * difference
    }
  }
}

fn Rest.wide_row(self, at: Size) -> List<WideCounter> {
  proved require at < @rows.size

  claim result.size == @rows[at].counters.size
  claim every bucket, counter in result {
    counter == @rows[at].counters[bucket] + released_effect(@released, @rows[at], bucket)
  }

  row = @rows[at]
  var wide: List<WideCounter> = row.counters.map(counter => WideCounter(counter))
  for done, each in @released {
    invariant every bucket, counter in wide {
      counter == row.counters[bucket] + released_effect(@released[..done], row, bucket)
        and counter.abs() <= (done + 1) * (1 << 63)
    }

    slot = row.slot(each.key)
    wide[slot.bucket] += i128(each.count) * slot.sign
  }

  wide
}

// The claims are written in terms of these definitions.

pub spec fn Rest.lines_up(self, other: Rest) -> Bool {
  @rows.size == other.rows.size
    and every at, row in @rows { counters.lines_up(row, other.rows[at]) }
}

pub spec fn released_effect(released: [Released], row: Row, bucket: Int) -> Int {
  released.sum(each => counters.effect(row, bucket, each.key, each.count))
}

pub spec fn Rest.median_sum_spec(self, other: Rest, term: Term) -> F64 {
  require @lines_up(other)

  margins.median_spec(range_list(0, @rows.size).map(at => @row_sum(other, term, at)))
}
