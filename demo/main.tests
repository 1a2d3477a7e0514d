import system { FakeLog, FakeStdout }

test "the demo shows totals, lookups and a refusal" {
  var stdout = FakeStdout.new()
  code = with Console = edit stdout, Log = FakeLog.new() { main() }
  expect code == 0

  line = each(
    "Workout: 11 steps in 7m0s",
    "  6m10s  set 2/2, round 3/3, on for 50s",
    "After 50s: set 1/2, round 2/3, on, 35s left",
    "After 7m0s: done",
    "After 50000h0m0.0001s: day 2084/3650, blink 28800001/86400000, lit at 1917, 0.3ms left",
    "Refused: line 1, column 14: this step's duration falls below zero",
  )

  expect stdout.out.utf8_lossy().lines().has(line)
}
