import system { FakeLog, FakeStdout }

test "the demo shows all four modes" {
  var stdout = FakeStdout.new()
  code = with Console = edit stdout, Log = FakeLog.new() { main() }
  expect code == 0
  for mode in Mode.all { expect stdout.out.utf8_lossy().contains(mode.name) }
}
