// Works out how far from the truth the median of the rows can be.
//
// Let A and B be two streams' self-join sizes. One row's sum of products is an unbiased estimate of
// their join's size, and its variance is at most 2AB / buckets (Alon, Gibbons, Matias and Szegedy,
// 1999; Cormode and Garofalakis, 2005). By Chebyshev's inequality, the chance that a row is off by
// more than e * sqrt(AB) is then at most 2 / (buckets * e^2). The median is only that far off if at
// least half of the rows are, and the rows are independent.
//
// These chances are over the seed, so what's in the counters mustn't depend on it. That's why the
// keys to track, which leave the counters, can't be chosen by reading a sketch of the same seed.
//
// A risk here is the chance of being off by more than the margin.

// The e above, for which the median has at most this risk.
pub fn relative_error(rows: Int, buckets: Int, risk: F64) -> F64 {
  (2.0 / (F64(buckets) * row_risk(rows, risk))).sqrt()
}

// The margin of an estimate whose error is at most `error` times some true size. That size is
// itself only estimated, as `scale`, which may be too low by the same fraction. If the fraction is
// 1 or more, even a scale of zero rules nothing out.
pub fn margin(scale: F64, error: F64) -> F64 {
  if error < 1.0 { scale * error / (1.0 - error) } else { F64.infinity() }
}

// The margin of the square root of a self-join size. It's the longer side of the root's interval,
// which is the upper one.
pub fn root_margin(square: F64, error: F64) -> F64 {
  (square + margin(square, error)).sqrt() - square.sqrt()
}

// The same for the root of `whole`, of which only `square` is estimated and the rest is exact. The
// upper side is still the longer one.
pub fn partial_root_margin(whole: F64, square: F64, error: F64) -> F64 {
  if whole > square and error < 1.0 {
    // Subtracting the two roots would lose a margin that's small beside the exact part.
    extra = margin(square, error)
    extra / ((whole + extra).sqrt() + whole.sqrt())
  } else {
    // Either there's no exact part, or the margin is infinite whatever that is. The division above
    // could then be 0 / 0, or infinity / infinity.
    root_margin(square, error)
  }
}

// How many buckets bring a margin down to this fraction of its scale. It undoes `margin` and then
// `relative_error`.
pub fn buckets_needed(rows: Int, fraction: F64, risk: F64) -> F64 {
  error = fraction / (1.0 + fraction)
  (2.0 / (error * error * row_risk(rows, risk))).ceil()
}

// The largest risk that each row can have, if their median is to have at most `risk`.
fn row_risk(rows: Int, risk: F64) -> F64 {
  var safe = 0.0, unsafe = 1.0
  for _ in 0..64 {
    middle = (safe + unsafe) / 2.0
    if median_risk(rows, middle) <= risk { safe = middle } else { unsafe = middle }
  }

  safe
}

// The chance that at least half of the rows miss, which is the tail of a binomial distribution.
// It's worked out in logarithms, since with many rows the factors are out of a float's range.
fn median_risk(rows: Int, miss_chance: F64) -> F64 {
  (ln_miss, ln_hit) = (miss_chance.ln(), (-miss_chance).log1p())
  var ln_ways = 0.0, risk = 0.0
  for hits in 0..=rows / 2 {
    misses = F64(rows) - F64(hits)
    risk += (ln_ways + misses * ln_miss + F64(hits) * ln_hit).exp()
    ln_ways += (misses / F64(hits + 1)).ln()
  }

  risk
}

// With an even number of values, this is halfway between the middle two.
pub fn median(take values: List<F64>) -> F64 {
  require values.size > 0

  claim identical(result, median_spec(old values))

  values.sort_by(value => value)
  (values[(values.size - 1) / 2] + values[values.size / 2]) / 2.0
}

// However wild a minority of the rows are, they can't pull the middle out of the others' range.
// Every margin rests on this.
pub proof fn minority_is_outvoted(values: [F64], low: F64, high: F64) {
  require 2 * values.count(value => low <= value <= high) > values.size

  claim low <= middle_two(values).0 <= middle_two(values).1 <= high

  // A majority has a member at or before the middle, and one at or after it.
  sorted = values.sorted_by(value => value)
  prove sorted.count(value => low <= value <= high) == values.count(value => low <= value <= high)
  prove sorted[..(values.size + 1) / 2].count(value => low <= value <= high) > 0
  prove sorted[values.size / 2..].count(value => low <= value <= high) > 0
}

// The claims are written in terms of these definitions.

pub spec fn median_spec(values: [F64]) -> F64 {
  require values.size > 0

  (lower, upper) = middle_two(values)
  (lower + upper) / 2.0
}

// With an odd number of values, these are the same one.
spec fn middle_two(values: [F64]) -> (F64, F64) {
  require values.size > 0

  sorted = values.sorted_by(value => value)
  (sorted[(values.size - 1) / 2], sorted[values.size / 2])
}
