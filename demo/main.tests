import system { FakeLog, FakeStdout }

test "the demo shows two blocks moving, and what that costs" {
  var stdout = FakeStdout.new()
  expect (with Console = edit stdout, Log = FakeLog.new() { main() }) == 0
  printed = stdout.out.utf8_lossy()
  expect printed.contains("c0 h1  26 11 12 13 14 15 16 17 18 19 20 21\n")
  expect printed.contains("c1 h0  32 33 22 23 24  X  X 27 28 29 30 31\n")
  expect printed.contains("takes 71.9 ms") and printed.contains("takes 88.5 ms")
}
