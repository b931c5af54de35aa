import system { FakeLog, FakeStdout }

test "the player misses nothing, and saves energy" {
  var stdout = FakeStdout.new()
  code = with Console = edit stdout, Log = FakeLog.new() { main() }
  expect code == 0

  printed = stdout.out.utf8_lossy()
  expect printed.starts_with("Speeds worth using: 24, 48, 72, 96 MHz\n")
  expect printed.contains("4375 jobs, 0 late")
  expect printed.ends_with(
    "Energy: 561 mJ, or 81% of the 692 mJ at full speed\n"
      + "\nWith a pause, and then a light episode:\n"
      + "30 s: pause at 24 MHz, in force 9164 us later\n"
      + "60 s: light episode at 24 MHz, in force 0 us later\n"
      + "In two minutes: 5375 jobs, 0 late, 392 mJ\n"
  )
}
