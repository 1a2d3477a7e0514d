// Checks that a value which is written as a range isn't read as a fall.
import repeats { Reason, parse }
import ./helpers { refusal, values }

test "a range is refused at its minus sign" {
  (text, column) = each(("3x(5m tempo @ 140-150)", 18), ("1x(5m tempo @ 140 - 150)", 19))
  expect refusal(text) is some(error) and (error.line, error.column) == (1, column)
}

test "a range is blamed ahead of a later change, but not of a fault in its own" {
  (text, reason, column) = each(
    ("3x(1m on @ 140-150-5)", Reason.value_is_range, 15),
    ("5m tempo @ 140-150", Reason.change_outside_repeat, 15),
    ("3x(1m on @ 140-150 per lap)", Reason.unknown_repeat, 24),
  )

  expect refusal(text) is some(error)
    and (error.reason, error.line, error.column) == (reason, 1, column)
}

test "a fall is accepted if it has a per, is no larger than its start, or starts at zero" {
  expect values("3x(1h soak @ 20-30 per round)") == [20, -10, -40]
  expect values("3x(1h soak @ 20-20)") == [20, 0, -20]
  expect values("3x(1h soak @ 0-5)") == [0, -5, -10]
  expect values("3x(5m tempo @ 150-140)") == [150, 10, -130]
}

test "a duration is never taken for a range" {
  expect parse("2x(1m on, 60s-90s rest between)").duration == 180s
}

// A ^ marks the place for the value.
const settings: List<Text> = [
  "1x set(1x(1s a @ ^))",
  "2x set(2x(1s a @ ^))",
  "2x set(for 2s((1s \"a\" @ ^)))",
  "2x set(2x(1s a, 1s b @ ^ between))",
  "2x set(1x(1s a, 1s b @ ^ between))",
]

test "two numbers that could be a range are refused, and any others are a change" (a: i32, b: i32) {
  start = each(Int(a), 0, 1, 140)
  change = each(Int(b), -start - 1, -start, -start + 1)
  could_be_range = 0 < start < -change
  for setting in settings {
    for written in ["+{change}", "-{-change}", " + {change}", "\n- {-change}"] {
      // A change after the first never makes a range, and doesn't excuse one.
      for later in ["", "-9999 per set"] {
        with_per = values(setting.replace("^", "{start}{written} per round{later}"))
        expect values(setting.replace("^", "{start}+0 per set{written}"))
          == values(setting.replace("^", "{start}{written} per round"))

        text = setting.replace("^", "{start}{written}{later}")
        if could_be_range {
          expect (text, refusal(text)?.offset) == (text, text.find('-'))
        } else {
          expect values(text) == with_per
        }
      }
    }
  }
}
