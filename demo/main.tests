import system { FakeLog, FakeStdout }

test "the player misses nothing, and saves energy" {
  var stdout = FakeStdout.new()
  code = with Console = edit stdout, Log = FakeLog.new() { main() }
  expect code == 0

  printed = stdout.out.utf8_lossy()
  expect printed.starts_with("Speeds worth using: 24, 48, 72, 96 MHz\n")
  expect printed.contains("4375 jobs, 0 late")
  expect printed.ends_with("Energy: 561 mJ, or 81% of the 692 mJ at full speed\n")
}
