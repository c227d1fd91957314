import system { FakeLog, FakeStdout }

test "it sends flows 0 to 3 to nodes 1, 2, 1 and 2" {
  var stdout = FakeStdout.new()
  code = with Console = edit stdout, Log = FakeLog.new() { main() }
  expect code == 0
  expect stdout.out.utf8_lossy().lines() == [
    "flow 0 goes to node 1",
    "flow 1 goes to node 2",
    "flow 2 goes to node 1",
    "flow 3 goes to node 2",
  ]
}
