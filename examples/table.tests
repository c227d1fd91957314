import system { FakeLog, FakeStdout }

test "the example fills in node 2's table" {
  var stdout = FakeStdout.new()
  code = with Console = edit stdout, Log = FakeLog.new() { main() }
  expect code == 0
  expect stdout.out.utf8_lossy().lines() == ["to node 1, or else blue"]
}
