// Runs README.md's rounds of tracking under 2,000 seeds, and counts how often the margins miss.

import joinsize { Shape }
import ../demo/hot_keys { Sketches, Tables }

const seed_count = 2000

fn main() {
  // At the default size, these hot keys are just above the search's margin.
  tables = Tables {
    orders: List.filled(215, 1000) + List.filled(10_000, 48),
    customers: List.filled(215, 100) + List.filled(10_000, 5),
  }

  ids = List.filled_by(tables.orders.size, id => id)
  var rounds = 0, join_misses = 0, self_join_misses = 0
  for seed in 2027..2027 + seed_count {
    var sketches = Sketches(tables, Shape { seed: u64(seed) })
    while sketches.track_hot_keys(tables, ids) {
      rounds += 1
      join = sketches.orders.join_size(sketches.customers)
      join_misses += Int(not join.interval().has(23_900_000.0))
      self_join_misses += Int(not sketches.orders.self_join_size().interval().has(238_040_000.0))
    }
  }

  Console.print("in {rounds} rounds, {join_misses} joins and {self_join_misses} self-joins missed")
  if rounds < seed_count { panic("the hot keys weren't found") }
  if max(join_misses, self_join_misses) > seed_count / 100 { panic("the margins miss too often") }
}
