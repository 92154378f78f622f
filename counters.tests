// With at most 50 of these, even the squared differences add up to less than 2^53.
type Small = Int where -(1 << 22) <= it <= 1 << 22

fn row_of(counters: [Int]) -> Row { Row { hash: RowHash.new(1, 0), counters } }

test "small counters' sums are exact" (pairs: [(Small, Small); 50]) {
  (ours, theirs) = (row_of(pairs.map(((a, _)) => Int(a))), row_of(pairs.map(((_, b)) => Int(b))))
  expect ours.sum_of_products(theirs) == F64(pairs.sum(((a, b)) => a * b))
  expect ours.sum_of_squared_differences(theirs) == F64(pairs.sum(((a, b)) => (a - b) * (a - b)))
}

// The margins leave nothing for rounding, and the least that one can be is 2 parts in 10^5.
test "counters of any size lose only their last digits" {
  counter = (1 << each(24..62)) / 7 * 3 + 1
  (ours, theirs) = (row_of([counter, -counter]), row_of([-counter - 2, 5]))
  wide = i128(counter)
  products = -wide * (wide + 2) - wide * 5
  squares = (2 * wide + 2) * (2 * wide + 2) + (wide + 5) * (wide + 5)
  expect (ours.sum_of_products(theirs) / F64(products)).is_near(1.0, 1e-15)
  expect (ours.sum_of_squared_differences(theirs) / F64(squares)).is_near(1.0, 1e-15)
}
