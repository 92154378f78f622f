import big { Integer }

fn rounded(number: Integer) -> F64 { number.to_float() else panic("it's far below 2^1024") }

test "the exact part is what big integers give, rounded once" (pairs: List<(Int, Int)>, rest: i32) {
  var ours = Counts(), theirs = Counts()
  var products = Integer.from_int(rest), squares = Integer.from_int(rest)
  ours[:number(-1)] = 5
  theirs[:number(-2)] = 7
  for at, (our_count, their_count) in pairs {
    ours[:number(at)] = our_count
    theirs[:number(at)] = their_count
    products = products.add(Integer.from_int(our_count).mul_int(their_count))
    squares = squares.add(Integer.from_int(our_count).sub_int(their_count).pow(2))
  }

  expect plus_products(F64(rest), ours, theirs) == rounded(products)
  expect plus_squared_differences(F64(rest), ours, theirs) == rounded(squares)
}

test "products can pass an i128's range and still cancel" {
  (most, least) = (Int.max_value(), Int.min_value())
  var ours = Counts(), theirs = Counts()
  for at in 0..20 {
    ours[:number(at)] = if at < 10 { most } else { -most }
    theirs[:number(at)] = least
  }

  expect plus_products(0.5, ours, theirs) == 0.5
  expect plus_squared_differences(0.0, ours, theirs) == 10.0 * 2.0.powi(128)
}
