// README.md's first example.

import joinsize { Shape, Sketch }

fn main() {
  shape = Shape { seed: 2027 }  // Both sides need the same seed and size.
  var orders = Sketch(shape), visits = Sketch(shape)
  orders.insert("ann", count: 30)
  orders.insert("bo")
  orders.delete("bo")
  visits.insert("ann", count: 200)
  visits.insert("cy", count: 50)

  match orders.join_size(visits) {
    :about(pairs) => Console.print("{pairs} rows")  // This prints "6000 ± 398 rows".
    :indistinguishable_from_zero(pairs) => Console.print("at most {pairs.high()} rows")
  }
}
