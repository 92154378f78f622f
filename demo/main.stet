// Sizes up some joins of a shop's tables without running them, and shows the exact answers beside
// the estimates.

import joinsize { Shape, Sketch }

const customer_count = 200_000

// Customer 0 stands for every guest who didn't sign in, which makes the tables very skewed.
fn orders_of(customer: Int) -> Int {
  if customer == 0 { 1_000_000 } else { customer % 10 }
}

fn visits_of(customer: Int) -> Int {
  if customer == 0 { 3_000_000 } else { 1 + customer % 30 }
}

fn refunds_of(customer: Int) -> Int { Int(customer % 1000 == 7) }

// Tables can only be compared if their sketches have the same seed and size.
const shape = Shape { seed: 2027 }

fn sketch_table(rows_of: fn(Int) -> Int) -> Sketch {
  var sketch = Sketch(shape)
  for customer in 0..customer_count { sketch.insert_int(customer, count: rows_of(customer)) }
  sketch
}

fn print_join(title: Str, left: Sketch, right: Sketch, exact: Int) {
  verdict = match left.join_size(right) {
    :about(pairs) => "about {pairs}"
    :indistinguishable_from_zero(pairs) => "too few to tell, at most {pairs.high().to_fixed(0)}"
  }

  Console.print("{title}: {verdict} (exactly {exact})")
}

fn exact_join(left: fn(Int) -> Int, right: fn(Int) -> Int, first_customer: Int) -> Int {
  var pairs = 0
  for customer in first_customer..customer_count { pairs += left(customer) * right(customer) }
  pairs
}

fn print_skew(orders: Sketch) {
  if orders.skew() is some(skew) {
    Console.print("orders by a typical order's customer: {skew}")
  }
}

fn main() {
  var orders = sketch_table(orders_of), visits = sketch_table(visits_of)
  print_join("orders with visits", orders, visits, exact_join(orders_of, visits_of, 0))
  print_skew(orders)

  Console.print("After deleting the guests:")
  with_guests = copy orders
  orders.delete_int(0, count: orders_of(0))
  visits.delete_int(0, count: visits_of(0))
  print_join("orders with visits", orders, visits, exact_join(orders_of, visits_of, 1))
  refunds = sketch_table(refunds_of)
  print_join("orders with refunds", orders, refunds, exact_join(orders_of, refunds_of, 1))
  print_skew(orders)
  Console.print("distance from the orders with guests: {orders.distance(with_guests)}")
}
