// Checks the values that follow an @, and that one which is written as a range isn't read as a
// fall.
import repeats { Error, Reason, parse }
import ./helpers { refusal, values }

test "a step can carry a value, which climbs or falls as a duration does" {
  text = "2x set(3x(1m scales @ 80+5+20 per set), 10m chill @ -40 between)"
  expect values(text) == [80, 85, 90, -40, 100, 105, 110]
  expect parse("3x(1s cool @ 5-10 per round)").step(2)?.value == -15
}

test "a value goes before between, and its per goes after its change" {
  expect parse("2x set(1m on, 30s rest @ 5 between sets)").step(1)?.value == 5
  expect parse("2x set(1m on, 30s rest between sets @ 5)") fails Error { column: 37, .. }
  expect parse("2x set(2x(30s on @ 80+5 per set))").step(1)?.value == 80
  expect parse("2x set(2x(30s on per set @ 80+5))").step(1)?.value == 85
}

expect parse("1s a @ fast") fails Error { reason: :expected_value, offset: 7, .. }
expect parse("1s a @ 2.5") fails Error { reason: :expected_value, offset: 7, .. }

test "a value can reach either end of an Int, and no further" {
  expect parse("2x(1s a @ {Int.max_value() - 1}+1)").step(1)?.value == Int.max_value()
  expect parse("2x(1s a @ {Int.min_value() + 1}-1)").step(1)?.value == Int.min_value()
  expect parse("2x(1s a @ -1-{Int.min_value()})").step(1)?.value == Int.max_value()

  value = each(
    "{Int.max_value() - 1}+1",
    "{Int.min_value() + 1}-1",
    "9223372036854775808",
    "0-{Int.min_value()}",
  )
  expect parse("3x(1s a @ {value})") fails Error { reason: :value_out_of_range, .. }
}

expect parse("2x(1s a @ 0-9223372036854775808)").step(1)?.value == Int.min_value()
expect parse("2x(1s a @ -1+9223372036854775808)").step(1)?.value == Int.max_value()

test "a value can go from any Int to any other, and no further" (a: Int, b: Int) {
  from = each(a, Int.min_value(), Int.max_value())
  to: i128 = each(i128(b), Int.min_value(), Int.max_value()) + each(-1, 0, 1)
  change = each("+{to - from}", "-{from - to}")

  // Without a `per`, a fall from above zero to below it would be refused as a range.
  text = "2x(1s a @ {from}{change}{if to < 0 < from { " per round" } else { "" }})"
  if Int.of(to) is some(value) {
    expect parse(text).step(0)?.value == from and parse(text).step(1)?.value == value
  } else {
    expect parse(text) fails Error { reason: :value_out_of_range, .. }
  }
}

test "a range is refused at its minus sign" {
  (text, column) = each(("3x(5m tempo @ 140-150)", 18), ("1x(5m tempo @ 140 - 150)", 19))
  expect refusal(text) is some(error) and (error.line, error.column) == (1, column)
}

test "a range is blamed ahead of a later change, but not of a fault in its own" {
  (text, reason, column) = each(
    ("3x(1m on @ 140-150-5)", Reason.value_is_range, 15),
    ("5m tempo @ 140-150", Reason.change_outside_repeat, 15),
    ("3x(1m on @ 140-150 per lap)", Reason.unknown_repeat, 24),
  )

  expect refusal(text) is some(error)
    and (error.reason, error.line, error.column) == (reason, 1, column)
}

test "a fall is accepted if it has a per, is no larger than its start, or starts at zero" {
  expect values("3x(1h soak @ 20-30 per round)") == [20, -10, -40]
  expect values("3x(1h soak @ 20-20)") == [20, 0, -20]
  expect values("3x(1h soak @ 0-5)") == [0, -5, -10]
  expect values("3x(5m tempo @ 150-140)") == [150, 10, -130]
}

test "a duration is never taken for a range" {
  expect parse("2x(1m on, 60s-90s rest between)").duration == 180s
}

// A ^ marks the place for the value.
const settings: List<Text> = [
  "1x set(1x(1s a @ ^))",
  "2x set(2x(1s a @ ^))",
  "2x set(for 2s((1s \"a\" @ ^)))",
  "2x set(2x(1s a, 1s b @ ^ between))",
  "2x set(1x(1s a, 1s b @ ^ between))",
]

test "two numbers that could be a range are refused, and any others are a change" (a: i32, b: i32) {
  start = each(Int(a), 0, 1, 140)
  change = each(Int(b), -start - 1, -start, -start + 1)
  could_be_range = 0 < start < -change
  for setting in settings {
    for written in ["+{change}", "-{-change}", " + {change}", "\n- {-change}"] {
      // A change after the first never makes a range, and doesn't excuse one.
      for later in ["", "-9999 per set"] {
        with_per = values(setting.replace("^", "{start}{written} per round{later}"))
        expect values(setting.replace("^", "{start}+0 per set{written}"))
          == values(setting.replace("^", "{start}{written} per round"))

        text = setting.replace("^", "{start}{written}{later}")
        if could_be_range {
          expect (text, refusal(text)?.offset) == (text, text.find('-'))
        } else {
          expect values(text) == with_per
        }
      }
    }
  }
}
