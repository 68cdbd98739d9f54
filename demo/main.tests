import system { FakeLog, FakeStdout }

test "the demo finds both patterns, and the broken sensor" {
  var stdout = FakeStdout.new()
  code = with Console = edit stdout, Log = FakeLog.new() { main() }
  expect code == 0
  expect stdout.out.utf8_lossy().lines() == [
    "336 readings in 16 rows",
    "error bound: 64",
    "direction 1: energy 287585",
    "direction 2: energy 16100",
    "direction 3: energy 3 (uncertain)",
    "direction 4: energy 2 (uncertain)",
    "a normal reading scores 0.003",
    "with a broken sensor it scores 0.433",
    "sensor 42 is furthest out of line",
  ]
}
