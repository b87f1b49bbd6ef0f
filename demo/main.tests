import system { FakeLog, FakeStdout }

test "the demo shows each of the three reasons" {
  var stdout = FakeStdout.new()
  code = with Console = edit stdout, Log = FakeLog.new() { main() }
  expect code == 0
  expect stdout.out.utf8_lossy().lines() == [
    "12:40 live: session/ann, session/bo, invite/cy",
    "12:55 live: session/bo",
    "12:55 swept: Ann's session was idle for too long at 12:50",
    "12:55 swept: Cy's invitation ended along with session/ann at 12:50",
    "13:00 swept: Bo's session reached its deadline at 13:00",
  ]
}
