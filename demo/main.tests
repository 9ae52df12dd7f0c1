import system { FakeLog, FakeStdout }

test "the lone drive opens a renamed procedure, and admits to one that it lacks" {
  var stdout = FakeStdout.new()
  code = with Console = edit stdout, Log = FakeLog.new() { main() }
  expect code == 0

  printed = stdout.out.utf8_lossy()
  expect printed.contains("/highlands/load-shedding/steps.txt says: 1. Call the shift engineer.")
  expect printed.contains("/grid/black-start/steps.txt is unavailable")
  expect printed.contains("Restore from a backup: /south/load-shedding, /south/switching")
}
