test "the median ignores a wild row" {
  expect median([7.0]) == 7.0
  expect median([9.0, -1e30, 2.0]) == 2.0
  expect median([4.0, 1e30, -3.0, 2.0]) == 3.0
  expect median([-5.0, 1.0, -5.0]) == -5.0
}

test "a median's risk is what counting every outcome gives" {
  rows = each(1..=10)
  miss_chance = each(0.001, 0.125, 0.6)
  var expected = 0.0
  for outcome in 0..1 << rows {
    misses = outcome.count_ones()
    if 2 * misses >= rows {
      expected += miss_chance.powi(misses) * (1.0 - miss_chance).powi(rows - misses)
    }
  }

  expect (median_risk(rows, miss_chance) / expected).is_near(1.0, 1e-12)
}

// With an odd number of rows, either most of them miss or most of them hit.
test "with very many rows, the chances for and against the median add up to 1" {
  (rows, miss_chance) = (each(301, 5001, 100_001), each(0.5, 0.499, 0.45))
  expect (median_risk(rows, miss_chance) + median_risk(rows, 1.0 - miss_chance)).is_near(1.0, 1e-6)
}

test "more rows always narrow the error, but never past what one row has half the time" {
  errors = [9, 301, 5001, 20_001].map(rows => relative_error(rows, 400, 0.01))
  expect errors[0] > errors[1] > errors[2] > errors[3] > 0.1
}

test "the rows get all the risk that the median can bear, and no more" {
  rows = each(1, 2, 9, 64, 5001)
  risk = each(1e-16, 0.01, 0.5, 0.999)
  allowed = row_risk(rows, risk)
  expect median_risk(rows, allowed) <= risk
  expect median_risk(rows, allowed + 0.01 * allowed * (1.0 - allowed)) > risk
}

test "with one row, the error is Chebyshev's" {
  expect relative_error(1, 20_000, 0.01).is_near(0.1, 1e-12)
}

test "a margin allows for its own scale being too low" {
  expect margin(75.0, 0.25) == 25.0
  expect margin(0.0, 0.25) == 0.0
  expect margin(0.0, each(1.0, 3.0)) == F64.infinity()
}

test "an exact part narrows a root's margin, and never rounds it away" {
  expect partial_root_margin(75.0, 75.0, 0.25) == root_margin(75.0, 0.25)
  expect partial_root_margin(144.0, 75.0, 0.25) == 1.0
  expect (partial_root_margin(1e36, 75.0, 0.25) / 12.5e-18).is_near(1.0, 1e-12)
  expect partial_root_margin(144.0, 0.0, 0.25) == 0.0
  expect partial_root_margin(144.0, each(0.0, 75.0), 1.0) == F64.infinity()
}
