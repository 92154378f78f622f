import system { FakeLog, FakeStdout }

test "the demo prints each estimate beside its exact answer" {
  var stdout = FakeStdout.new()
  code = with Console = edit stdout, Log = FakeLog.new() { main() }
  expect code == 0
  expect stdout.out.utf8_lossy() == """
    orders with visits: about 3000135164250 ± 193183304482 (exactly 3000015599550)
    orders by a typical order's customer: 526355 ± 29718
    After deleting the guests:
    orders with visits: about 15341376 ± 1206096 (exactly 15599550)
    orders with refunds: too few to tell, at most 3379 (exactly 1400)
    orders by a typical order's customer: 6.21 ± 0.35
    distance from the orders with guests: 1000000 ± 27842

    """
}
