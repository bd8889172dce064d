import system { FakeLog, FakeStdout }

test "the demo shows each kind of fate" {
  var stdout = FakeStdout.new()
  code = with Console = edit stdout, Log = FakeLog.new() { main() }
  expect code == 0

  lines = stdout.out.utf8_lossy().lines().map(line => "{line}")
  expect lines.has("corner 3: 12.00, 0.00")
  expect lines.has("edge 1: merged")
  expect lines.has("edge 4: snapped to 135")
  expect lines.has("edge 6: left alone")
  expect lines.has("edge 8: not snapped to 270 (too_far)")
}
