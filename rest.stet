// The part of a stream that an estimate can't count exactly.

import math
import ./counters { Row }
import ./hashing { Fingerprint }
import ./margins

// A sketch's rows, and the tracked keys that are to be read as if they'd been released into them.
pub data Rest { rows: [Row], released: List<Released> } where rows.size > 0

pub data Released { key: Fingerprint, count: Int }

// It has room for a counter and any number of counts, so that reading them never overflows.
type WideCounter = i128 where -(1 << 120) <= it <= 1 << 120

pub fn Rest.median_product(self, other: Rest) -> F64 {
  proved require @lines_up(other)

  claim identical(result, @median_of_products(other))

  margins.median(List.filled_by(@rows.size, at => @sum_of_products(other, at)))
}

pub fn Rest.median_squared_difference(self, other: Rest) -> F64 {
  proved require @lines_up(other)

  claim identical(result, @median_of_squared_differences(other))

  margins.median(List.filled_by(@rows.size, at => @sum_of_squared_differences(other, at)))
}

// With nothing released, these two read the rows where they are, which is far faster. Otherwise
// they do the same sums on wider copies, and so give just what releasing the keys would have.
fn Rest.sum_of_products(self, other: Rest, at: Size) -> F64 {
  proved require @lines_up(other) and at < @rows.size

  if @released.is_empty() and other.released.is_empty() {
    return @rows[at].sum_of_products(other.rows[at])
  }

  math.sum_of_pairs(@wide_row(at), other.wide_row(at), (ours, theirs) => F64(ours) * F64(theirs))
}

fn Rest.sum_of_squared_differences(self, other: Rest, at: Size) -> F64 {
  proved require @lines_up(other) and at < @rows.size

  if @released.is_empty() and other.released.is_empty() {
    return @rows[at].sum_of_squared_differences(other.rows[at])
  }

  math.sum_of_pairs(@wide_row(at), other.wide_row(at), (ours, theirs) => {
    difference = F64(ours - theirs)
    difference * difference
  })
}

fn Rest.wide_row(self, at: Size) -> List<WideCounter> {
  proved require at < @rows.size

  claim result.size == @rows[at].counters.size
  claim every bucket, counter in result {
    counter == @rows[at].counters[bucket] + released_effect(@released, @rows[at], bucket)
  }

  row = @rows[at]
  var wide: List<WideCounter> = row.counters.map(counter => WideCounter(counter))
  for done, each in @released {
    invariant every bucket, counter in wide {
      counter == row.counters[bucket] + released_effect(@released[..done], row, bucket)
        and counter.abs() <= (done + 1) * (1 << 63)
    }

    slot = row.slot(each.key)
    wide[slot.bucket] += i128(each.count) * slot.sign
  }

  wide
}

// The claims are written in terms of these definitions.

pub spec fn Rest.lines_up(self, other: Rest) -> Bool {
  @rows.size == other.rows.size
    and every at, row in @rows { counters.lines_up(row, other.rows[at]) }
}

pub spec fn released_effect(released: [Released], row: Row, bucket: Int) -> Int {
  released.sum(each => counters.effect(row, bucket, each.key, each.count))
}

pub spec fn Rest.median_of_products(self, other: Rest) -> F64 {
  require @lines_up(other)

  margins.median_of(range_list(0, @rows.size).map(at => @sum_of_products(other, at)))
}

pub spec fn Rest.median_of_squared_differences(self, other: Rest) -> F64 {
  require @lines_up(other)

  margins.median_of(range_list(0, @rows.size).map(at => @sum_of_squared_differences(other, at)))
}
