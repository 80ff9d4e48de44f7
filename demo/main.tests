import system { FakeLog, FakeStdout }

test "the thirstiest traveler is served first" {
  var stdout = FakeStdout.new()
  code = with Console = edit stdout, Log = FakeLog.new() { main() }
  expect code == 0
  expect stdout.out.utf8_lossy().lines() == [
    "4 travelers have 27 liters",
    "No flood today: a member's value wouldn't fit in 64 bits",
    "Bashir reaches the well with 4",
    "Chen reaches the well with 4",
    "Ada reaches the well with 7",
    "Dara reaches the well with 12",
  ]
}
