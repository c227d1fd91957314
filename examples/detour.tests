import system { FakeLog, FakeStdout }

test "the example finds node 2's detour, and none for node 3" {
  var stdout = FakeStdout.new()
  code = with Console = edit stdout, Log = FakeLog.new() { main() }
  expect code == 0
  expect stdout.out.utf8_lossy().lines() == ["to node 1, at 1 more", "neither"]
}
