import system { FakeLog, FakeStdout }

test "both downloads finish, and the missing server is refused" {
  var stdout = FakeStdout.new()
  code = with Console = edit stdout, Log = FakeLog.new() { main() }
  expect code == 0
  for line in ["scan finished cleanly", "update finished cleanly", "printer failed: refused"] {
    expect stdout.out.contains(line)
  }
}
