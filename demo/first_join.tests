import system { FakeLog, FakeStdout }

const readme: [u8] = embed "../README.md"
const source: [u8] = embed "first_join.stet"

// The two import the package by different names.
test "README.md shows the first example as it is" {
  (_, after_import) = source.cut_bytes("import joinsize")
  expect after_import is some(program) and readme.contains(program)
}

test "the first example prints what it says" {
  var stdout = FakeStdout.new()
  code = with Console = edit stdout, Log = FakeLog.new() { main() }
  expect code == 0
  expect stdout.out.utf8_lossy() == "6000 ± 398 rows\n"
}
