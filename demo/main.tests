import system { FakeLog, FakeStdout }

test "the demo redraws one village, and a lock stops the desert" {
  var stdout = FakeStdout.new()
  code = with Console = edit stdout, Log = FakeLog.new() { main() }
  printed = stdout.out.utf8_lossy()
  expect code == 0
  expect printed.count("Elderford") == 4 and printed.count("Heronstead") == 3
  expect printed.contains("ran again: village 1\n  dropped: village 1/house 3, village 1/house 4\n")
  expect printed.ends_with("\"village 0/trade\" is locked at a value that is no longer allowed\n")
}
