// Checks that `per` and `between` do what they say, or else are refused.
import repeats { Error, parse }

fn totals(text: Str) -> (Int, Duration) {
  routine = parse(text)
  (routine.step_count, routine.duration)
}

test "a per in the name of a step whose duration changes is refused" {
  expect parse("3x set(4x(30s+5s on per set))") fails Error { line: 1, column: 21, .. }
  expect parse("3x set(4x(30s+5s PER-set on))") fails Error { line: 1, column: 18, .. }
  expect parse("1x(30s+0s lunges per side)") fails Error { line: 1, column: 18, .. }
  expect totals("3x set(4x(30s+5s per set on))") == (12, 420s)
}

test "a name can have per in quotes, inside a word, or if the duration doesn't change" {
  expect totals(`3x(30s+5s "lunges per side")`) == (3, 105s)
  expect totals("3x(30s+5s upper percussion)") == (3, 105s)

  routine = parse("3x(30s lunges per side @ 8+1)")
  expect routine.duration == 90s
  expect routine.step(routine.step_count - 1) is some(last)
    and last.name == "lunges per side"
    and last.value == 10
}
