import joinsize { Estimate }
import system { FakeLog, FakeStdout }

const readme: [u8] = embed "../README.md"
const source: [u8] = embed "hot_keys.stet"

// The two import the package by different names.
test "README.md shows the hot-key example as it is" {
  (_, after_import) = source.cut_bytes("import joinsize")
  expect after_import is some(program) and readme.contains(program)
}

test "the hot-key example prints what it says" {
  var stdout = FakeStdout.new()
  code = with Console = edit stdout, Log = FakeLog.new() { main() }
  expect code == 0
  expect stdout.out.utf8_lossy() == "2202022 ± 287115\n2202482 ± 126933\n"
}

// The first ids are equally hot, and the others are equally cool.
fn tables_with(hot_ids: Size, other_ids: Size) -> Tables {
  Tables {
    orders: List.filled(hot_ids, 1000) + List.filled(other_ids, 48),
    customers: List.filled(hot_ids, 100) + List.filled(other_ids, 5),
  }
}

fn Tables.ids(self) -> List<Int> { List.filled_by(@orders.size, id => id) }

fn Sketches.join(self) -> Estimate { @orders.join_size(@customers) }

test "the margins hold after a round that finds only some of many equally hot keys" {
  set_time_limit(120s)
  tables = tables_with(8600, 400_000)
  var sketches = Sketches(tables, Shape { seed: 2027, buckets: 152_918 })
  expect sketches.track_hot_keys(tables, tables.ids())
  expect sketches.join().interval().has(956_000_000.0)
  expect sketches.orders.self_join_size().interval().has(9_521_600_000.0)
  expect sketches.orders.tracked_keys().size == 6710
  expect "{sketches.join()}" == "955846960 ± 2848999"
  expect "{sketches.orders.self_join_size()}" == "9520225536 ± 24796385"

  expect sketches.track_hot_keys(tables, tables.ids())
  expect sketches.orders.tracked_keys().size == 8600
  expect "{sketches.join()}" == "956019680 ± 960196"
  expect not sketches.track_hot_keys(tables, tables.ids())
}

test "the margins hold after a round of tracking at the default size" {
  tables = tables_with(215, 10_000)
  var sketches = Sketches(tables, Shape { seed: 2027 })
  expect sketches.track_hot_keys(tables, tables.ids())
  expect "{sketches.join()}" == "23914920 ± 451785"  // It's truly 23,900,000.
  expect sketches.orders.tracked_keys().size == 169
}

test "the margins hold after a round of tracking with two rows" {
  tables = Tables { orders: List.filled(350, 1000), customers: List.filled(350, 10) }
  var sketches = Sketches(tables, Shape { seed: 2, rows: 2, buckets: 528_759 })
  expect sketches.track_hot_keys(tables, tables.ids())
  expect "{sketches.join()}" == "3500000 ± 1000"
  expect sketches.orders.tracked_keys().size == 348
}

test "the margins hold after a round of tracking with one row, in which two hot keys cancel" {
  tables = tables_with(35, 0)
  var sketches = Sketches(tables, Shape { seed: 9, rows: 1 })
  expect sketches.track_hot_keys(tables, tables.ids(), confidence: 0.9)
  expect "{sketches.orders.self_join_size()}" == "35000000 ± 0"
  expect sketches.orders.tracked_keys().size == 35
}

// It's hardest when the hot keys are just above the search's margin, since collisions then decide
// which of them are found. `crowding` is the share of the most such keys that could stand out.
fn crowded_tables(
  shape: Shape,
  confidence: Confidence,
  crowding: F64,
  others_each: Size,
) -> Tables {
  alone = sketch_of(tables_with(1, 0).orders, shape).frequency_int(0, confidence).interval()
  hot_ids = (crowding * (alone.value / alone.margin).powi(2)).to_int() else {
    panic("the sketch is large enough to search")
  }

  tables_with(hot_ids, hot_ids * others_each)
}

fn Sketches.are_all_within_margins(self, tables: Tables) -> Bool {
  Tables { orders, customers } = tables
  ids = tables.ids()
  squares = F64(orders.sum(count => count * count))
  distance = F64(ids.sum(id => (orders[id] - customers[id]).pow(2))).sqrt()
  skew = @orders.skew() else panic("there are orders")
  @join().interval().has(F64(ids.sum(id => orders[id] * customers[id])))
    and @orders.self_join_size().interval().has(squares)
    and skew.interval().has(squares / F64(orders.sum()))
    and @orders.distance(@customers).interval().has(distance)
    and @orders.frequency_int(0).interval().has(F64(orders[0]))
}

// A seed counts as a miss if any estimate misses in any round, so this covers every way to stop.
test "every margin holds wherever the rounds stop, with any number of rows" {
  set_time_limit(120s)
  (rows, confidence) = (each(1, 2, 3, 4, 9, 16), Confidence(each(0.5, 0.99)))
  (crowding, others_each) = each((0.7, 0), (0.95, 0), (0.9, 5))
  shape = Shape { seed: 0, rows, buckets: 32_768 / rows }
  tables = crowded_tables(shape, confidence, crowding, others_each)
  var misses = 0, seeds_with_rounds = 0
  for seed in 0..100 {
    var sketches = Sketches(tables, Shape { ..shape, seed: u64(seed) }), has_missed = false
    while sketches.track_hot_keys(tables, tables.ids(), confidence) {
      if not sketches.are_all_within_margins(tables) { has_missed = true }
    }

    // Under some seeds, collisions widen the search's margin past the hot keys.
    search_margin = sketches.finder.frequency_int(-1, confidence).interval().margin
    expect not sketches.orders.tracked_keys().is_empty() or search_margin >= 1000.0
    seeds_with_rounds += Int(not sketches.orders.tracked_keys().is_empty())
    expect sketches.join().interval().margin.is_finite()
    misses += Int(has_missed)
  }

  expect misses <= 1
  expect seeds_with_rounds > 50
}
