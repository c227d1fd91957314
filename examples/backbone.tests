import system { FakeLog, FakeStdout }

test "Rome gets around any failure but Milan's" {
  var stdout = FakeStdout.new()
  code = with Console = edit stdout, Log = FakeLog.new() { main() }
  expect code == 0
  expect stdout.out.utf8_lossy().lines() == [
    "red  Rome > Milan > Zurich > Paris > London",
    "blue Rome > Milan > Frankfurt > Amsterdam > London",
    "Without London-Paris, Rome takes blue: 4 hops, 19 ms, 2 ms longer",
    "Without Frankfurt, Rome takes red: 4 hops, 17 ms, 0 ms longer",
    "Without Milan, Rome is cut off",
  ]
}
