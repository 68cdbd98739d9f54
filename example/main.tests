import system { FakeLog, FakeStdout }

const readme: [u8] = embed "../README.md"
const source: [u8] = embed "main.stet"

fn printed() -> Text {
  var stdout = FakeStdout.new()
  code = with Console = edit stdout, Log = FakeLog.new() { main() }
  expect code == 0
  stdout.out.utf8_lossy()
}

test "the example finds a broken thermometer, and a second fault once a dead one is removed" {
  expect printed().lines() == [
    "watching sensors [0, 1, 2, 3], with an alarm at 7.6",
    "  [294.1, 295.9, 298, 300.1] has oddness 0.9",
    "  [294.1, 295.9, 296, 300.1] has oddness 102.9",
    "    alarm: check sensor 2",
    "  [294.1, 0, 298, 300.1] has oddness 2190269.2",
    "    alarm: check sensor 1",
    "  [294.1, 0, 298, 298.1] has oddness 2180486.0",
    "    alarm: check sensor 1",
    "watching sensors [0, 2, 3], with an alarm at 10.1",
    "  [294.1, 0, 298, 300.1] has oddness 0.2",
    "  [294.1, 0, 298, 298.1] has oddness 128.1",
    "    alarm: check sensor 3",
  ]
}

test "README.md shows the example and its output as they are" {
  expect readme.contains(source) and readme.contains(printed())
}
