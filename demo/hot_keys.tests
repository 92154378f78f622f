import system { FakeLog, FakeStdout }

const readme: [u8] = embed "../README.md"
const source: [u8] = embed "hot_keys.stet"

// The two import the package by different names.
test "README.md shows this very program" {
  (_, after_import) = source.cut_bytes("import joinsize")
  expect after_import is some(program) and readme.contains(program)
}

test "the example prints what it says" {
  var stdout = FakeStdout.new()
  code = with Console = edit stdout, Log = FakeLog.new() { main() }
  expect code == 0
  expect stdout.out.utf8_lossy() == "2202022 ± 287115\n2202482 ± 126933\n"
}
