// Checks that a repeat which is named `round` is never passed over for one that has no name.
import repeats { parse }
import ./errors { refusal }

fn totals(text: Str) -> (Int, Duration) {
  routine = parse(text)
  (routine.step_count, routine.duration)
}

test "a word is refused if it would mean a repeat with no name, inside one named round" {
  (text, column) = each(
    ("3x round(4x(30s on, 2m rest between rounds))", 29),
    ("3x round(4x(30s on, 2m rest between round))", 29),
    ("3x Round(4x(30s on, 2m rest between Rounds))", 29),
    ("3x round(4x(30s+5s per round on))", 20),
    ("3x Rounds(4x(30s on @ 80+5 per round))", 28),
  )

  expect refusal(text) is some(error) and (error.line, error.column) == (1, column)
}

test "a repeat can be named round, if no word could mean another one with no name" {
  expect totals("3x round(4x(30s on), 2m rest between rounds)") == (14, 600s)
  expect totals("3x round(4x(30s on, 2m rest between))") == (21, 1440s)
  expect totals("3x round(4x round(30s on, 2m rest between rounds))") == (21, 1440s)
  expect totals("3x round(4x rep(30s+5s per round on))") == (12, 420s)
  expect totals("3x(4x(30s+5s per round on))") == (12, 450s)
}
