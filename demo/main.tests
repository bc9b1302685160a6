import system { FakeLog, FakeStdout }

test "the demo finds the dropped lines and the repeated batches" {
  var stdout = FakeStdout.new()
  code = with Console = edit stdout, Log = FakeLog.new() { main() }
  expect code == 0
  expect stdout.out.utf8_lossy().lines() == [
    "Lost 2900 to 4100 in [collect -> parse] between 2027-01-08T09:21:00.000Z and 2027-01-08T09:24:00.000Z.",
    "Duplicated 58 to 3100 in [archive] between 2027-01-08T09:39:30.000Z and 2027-01-08T09:40:30.000Z.",
    "Add discarded(index), without which a loss in [index] can't be seen.",
    "received(parse) may have restarted between 2027-01-08T09:19:10.000Z and 2027-01-08T09:20:10.000Z. One that outlasts restarts would help in [collect -> parse, parse].",
    "emitted(parse) may have restarted between 2027-01-08T09:19:10.000Z and 2027-01-08T09:20:10.000Z. One that outlasts restarts would help in [parse, parse -> index, parse -> archive].",
  ]
}
