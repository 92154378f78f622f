import joinsize { Estimate }
import system { FakeLog, FakeStdout }

const readme: [u8] = embed "../README.md"
const source: [u8] = embed "hot_keys.stet"

// The two import the package by different names.
test "README.md shows this very program" {
  (_, after_import) = source.cut_bytes("import joinsize")
  expect after_import is some(program) and readme.contains(program)
}

test "the example prints what it says" {
  var stdout = FakeStdout.new()
  code = with Console = edit stdout, Log = FakeLog.new() { main() }
  expect code == 0
  expect stdout.out.utf8_lossy() == "2202022 ± 287115\n2202482 ± 126933\n"
}

// The first ids are equally hot, and the others are equally cool.
fn tables_with(hot_ids: Size, other_ids: Size) -> Tables {
  Tables {
    orders: List.filled(hot_ids, 1000) + List.filled(other_ids, 48),
    customers: List.filled(hot_ids, 100) + List.filled(other_ids, 5),
  }
}

fn Tables.ids(self) -> List<Int> { List.filled_by(@orders.size, id => id) }

fn Sketches.join(self) -> Estimate { @orders.join_size(@customers) }

test "the margins hold after a round that finds only some of many equally hot keys" {
  set_time_limit(120s)
  tables = tables_with(8600, 400_000)
  var sketches = Sketches(tables, Shape { seed: 2027, buckets: 152_918 })
  expect sketches.track_hot_keys(tables, tables.ids())
  expect sketches.join().interval().has(956_000_000.0)
  expect sketches.orders.self_join_size().interval().has(9_521_600_000.0)
  expect sketches.orders.tracked_keys().size == 6710
  expect "{sketches.join()}" == "955846960 ± 2848999"
  expect "{sketches.orders.self_join_size()}" == "9520225536 ± 24796385"

  expect sketches.track_hot_keys(tables, tables.ids())
  expect sketches.orders.tracked_keys().size == 8600
  expect "{sketches.join()}" == "956019680 ± 960196"
  expect not sketches.track_hot_keys(tables, tables.ids())
}

test "so they do at the default size" {
  tables = tables_with(215, 10_000)
  var sketches = Sketches(tables, Shape { seed: 2027 })
  expect sketches.track_hot_keys(tables, tables.ids())
  expect "{sketches.join()}" == "23914920 ± 451785"  // It's truly 23,900,000.
  expect sketches.orders.tracked_keys().size == 169
}

test "so they do with two rows" {
  tables = Tables { orders: List.filled(350, 1000), customers: List.filled(350, 10) }
  var sketches = Sketches(tables, Shape { seed: 2, rows: 2, buckets: 528_759 })
  expect sketches.track_hot_keys(tables, tables.ids())
  expect "{sketches.join()}" == "3500000 ± 1000"
  expect sketches.orders.tracked_keys().size == 348
}

test "so they do with one row, in which two hot keys cancel" {
  tables = tables_with(35, 0)
  var sketches = Sketches(tables, Shape { seed: 9, rows: 1 })
  expect sketches.track_hot_keys(tables, tables.ids(), confidence: 0.9)
  expect "{sketches.orders.self_join_size()}" == "35000000 ± 0"
  expect sketches.orders.tracked_keys().size == 35
}
