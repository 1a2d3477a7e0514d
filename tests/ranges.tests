// Checks that a value which is written as a range isn't read as a fall.
import repeats { parse }
import ./errors { refusal }

// No routine here has 100 steps, but a damaged copy of one may have billions.
fn values(text: Str) -> List<Int?> {
  routine = parse(text)
  List.filled_by(min(routine.step_count, 100), position => routine.step(position)?.value)
}

test "a range is refused at its minus sign" {
  (text, column) = each(("3x(5m tempo @ 140-150)", 18), ("1x(5m tempo @ 140 - 150)", 19))
  expect refusal(text) is some(error) and (error.line, error.column) == (1, column)
}

test "a fall is accepted if it has a per, is no larger than its start, or starts at zero" {
  expect values("3x(1h soak @ 20-30 per round)") == [20, -10, -40]
  expect values("3x(1h soak @ 20-20)") == [20, 0, -20]
  expect values("3x(1h soak @ 0-5)") == [0, -5, -10]
  expect values("3x(5m tempo @ 150-140)") == [150, 10, -130]
}

test "a duration is never taken for a range" {
  expect parse("2x(1m on, 60s-90s rest between)").duration == 180s
}
