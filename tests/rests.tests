// Checks when a rest between rounds happens, and where it can be written. Rests that name their
// repeat are in named_rests.tests, and how a rest affects a timed repeat's end is in timed.tests.
import repeats { Error, Level, parse }
import ./helpers { listing, refusal, steps }

test "a rest between rounds doesn't follow the last one" {
  mark = each("between", "between rounds", "Between Rounds")
  expect listing("3x(1s a, 2s rest {mark})") == "1s a, 2s rest, 1s a, 2s rest, 1s a"
  expect listing("1x(1s a, 2s rest {mark})") == "1s a"
}

expect listing(`2x(1s a, 2s walk between, 3s "sit" between)`) == "1s a, 2s walk, 3s sit, 1s a"

expect listing("2x(2x(1s a, 2s b between), 3s c between)")
  == "1s a, 2s b, 1s a, 3s c, 1s a, 2s b, 1s a"

test "a rest between rounds belongs to the round before it" {
  routine = parse("3x(4x(30s on / 15s off), 2m rest between rounds)")
  expect routine.step_count == 26 and routine.duration == 13m
  expect routine.at(9m) is some(now)
    and now.step.name == "rest"
    and now.step.levels == [Level { name: "round", round: 2, rounds: 3 }]
}

test "a rest occurs one time fewer than its own rounds, whatever else has its name" {
  sets = each(1..=4)
  rounds = each(1..=4)
  text = "{sets}x({rounds}x(30s rest, 15s rest between, 5s rest between), 2m rest between)"
  durations = steps(text).map(step => step.duration)
  expect durations.count(duration => duration == 2m) == sets - 1
  expect durations.count(duration => duration == 15s) == sets * (rounds - 1)
  expect durations.count(duration => duration == 5s) == sets * (rounds - 1)
  expect durations.count(duration => duration == 30s) == sets * rounds
}

test "a rest between rounds has to end a repeat that has other steps" {
  text = each(
    "1s a, 2s b between",
    "3x(2s b between)",
    "3x(1s a, 2s b between, 1s c)",
    "3x(1s a, 2s b between, 2x(1s c))",
    "3x(1s a, (1s c, 2s b between))",
  )

  expect parse(text) fails Error { reason: :misplaced_between, .. }
}

test "a timed repeat needs a step besides its rests" {
  (text, column) = each(("for 1m(5s rest between)", 8), ("within 1m(5s rest between)", 11))
  expect refusal(text) is some(error)
    and (error.reason, error.line, error.column) == (:misplaced_between, 1, column)
}

test "a rest in brackets that only group is refused at the step, even if it names its repeat" {
  expect parse("3x set(1m on, (30s rest between sets))") fails Error {
    reason: :misplaced_between,
    line: 1,
    column: 16,
    ..,
  }
}

test "a rest is only judged in the rounds that it follows" {
  expect listing("3x(1s a, 2s-2s b between)") == "1s a, 2s b, 1s a, 0s b, 1s a"
  expect parse("4x(1s a, 2s-2s b between)") fails Error { reason: :negative_duration, .. }
}

test "a rest in a repeat of one round is read, but never judged" {
  expect parse("2x set(1x(1s a, 1s-2s per set b between))").step_count == 2
  expect parse("1x(1s a, 13000000d b between, 13000000d c between)").duration == 1s
  expect parse("1x(1s a, 1s+1s per lap b between)") fails Error { reason: :unknown_repeat, .. }
}
