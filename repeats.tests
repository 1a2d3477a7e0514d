import ./tests/helpers { listing, steps, values }

test "a list of steps has exact totals" {
  routine = parse("5m warm up, 30s on / 15.5s off")
  expect routine.step_count == 3 and routine.duration == 5m + 45.5s
}

test "a step is found by its position" {
  routine = parse("30s on / 15s off")
  expect routine.step(1)
    == Step { name: "off", position: 1, start: 30s, duration: 15s, value: none, levels: [] }
  expect routine.step(each(Int.min_value(), -1, 2, Int.max_value())) is none
}

test "a step has its first moment but not its last" {
  routine = parse("30s on / 15s off")
  expect routine.at(each(0s, 30s - 1us))?.step.name == "on"
  expect routine.at(each(30s, 45s - 1us))?.step.name == "off"
  expect routine.at(each(-1us, 45s)) is none
}

test "the time remaining is given for the step and for the routine" {
  now = parse("30s on / 15s off").at(10s)
  expect now?.step_remaining == 20s and now?.routine_remaining == 35s
}

test "a step that takes no time has a position, but is never running" {
  routine = parse("0s beep, 1s on, 0s beep, 0s beep, 1s off, 0s beep")
  expect routine.step(each(0, 2, 3, 5))?.name == "beep"
  expect routine.at(0s)?.step.position == 1 and routine.at(1s)?.step.position == 4
  expect routine.at(2s) is none and parse("0s beep").at(0s) is none
}

test "a routine can be as long as a Duration, and no longer" {
  expect parse("1152921504606846975us on, 1us off").duration.micros() == 1 << 60
  expect parse("1152921504606846975us on, 2us off") fails Error { reason: :too_long, .. }
}

expect listing("2x(2x(1s a / 2s b), 3s c)")
  == "1s a, 2s b, 1s a, 2s b, 3s c, 1s a, 2s b, 1s a, 2s b, 3s c"

test "a lookup gives the round at each level" {
  routine = parse("3x(4x(30s on / 15s off), 2m rest)")
  expect routine.step_count == 27 and routine.duration == 15m

  levels: List<Level> = [
    Level { name: "round", round: 2, rounds: 3 },
    Level { name: "round", round: 3, rounds: 4 },
  ]
  step = Step { name: "on", position: 13, start: 6.5m, duration: 30s, value: none, levels }
  expect routine.at(6m + 40s) == Progress { step, step_remaining: 20s, routine_remaining: 500s }
  expect routine.step(26)?.levels == [Level { name: "round", round: 3, rounds: 3 }]
}

test "a group with no count adds no level" {
  expect parse("(1s a, 2x((2s b / 3s c)))").step(3) == parse("1s a, 2x(2s b, 3s c)").step(3)
}

test "a routine far too large to write out is searched at once" {
  routine = parse("1000000x(1000000x(500000x(1us on / 1us off)))")
  expect routine.step_count == 1_000_000_000_000_000_000
  expect routine.at(123_456_654_321_000_003us) is some(now)
    and now.step.name == "off"
    and now.step.levels.map(level => level.round) == [123_457, 654_322, 2]
}

test "a routine can have as many steps as an Int can count, and no more" {
  most = Int.max_value()
  expect parse("{most}x(0s a)").step(most - 1)?.levels
    == [Level { name: "round", round: most, rounds: most }]

  text = each("{most}x(0s a), 0s b", "2x({most}x(0s a))", "9223372036854775808x(0s a)")
  expect parse(text) fails Error { reason: :too_many_steps, .. }
}

fn nested(opening: Str, depth: Size) -> Text { "{opening.repeat(depth)}1s a{")".repeat(depth)}" }

test "brackets go 64 deep" {
  opening = each("(", "1x(")
  expect listing(nested(opening, 64)) == "1s a"
  expect parse(nested(opening, each(65, 10_000))) fails Error { reason: :too_deep, .. }
}

expect parse("1000000x(1000000x(1h on))") fails Error { reason: :too_long, .. }

test "a rest between rounds doesn't follow the last one" {
  mark = each("between", "between rounds", "Between Rounds")
  expect listing("3x(1s a, 2s rest {mark})") == "1s a, 2s rest, 1s a, 2s rest, 1s a"
  expect listing("1x(1s a, 2s rest {mark})") == "1s a"
}

expect listing(`2x(1s a, 2s walk between, 3s "sit" between)`) == "1s a, 2s walk, 3s sit, 1s a"

expect listing("2x(2x(1s a, 2s b between), 3s c between)")
  == "1s a, 2s b, 1s a, 3s c, 1s a, 2s b, 1s a"

test "a rest between rounds belongs to the round before it" {
  routine = parse("3x(4x(30s on / 15s off), 2m rest between rounds)")
  expect routine.step_count == 26 and routine.duration == 13m
  expect routine.at(9m) is some(now)
    and now.step.name == "rest"
    and now.step.levels == [Level { name: "round", round: 2, rounds: 3 }]
}

test "a rest occurs one time fewer than its own rounds, whatever else has its name" {
  sets = each(1..=4)
  rounds = each(1..=4)
  text = "{sets}x({rounds}x(30s rest, 15s rest between, 5s rest between), 2m rest between)"
  durations = steps(text).map(step => step.duration)
  expect durations.count(duration => duration == 2m) == sets - 1
  expect durations.count(duration => duration == 15s) == sets * (rounds - 1)
  expect durations.count(duration => duration == 5s) == sets * (rounds - 1)
  expect durations.count(duration => duration == 30s) == sets * rounds
}

test "a rest between rounds has to end a repeat that has other steps" {
  text = each(
    "1s a, 2s b between",
    "3x(2s b between)",
    "3x(1s a, 2s b between, 1s c)",
    "3x(1s a, 2s b between, 2x(1s c))",
    "3x(1s a, (1s c, 2s b between))",
  )

  expect parse(text) fails Error { reason: :misplaced_between, .. }
}

test "a rest in brackets that only group is refused at the step, even if it names its repeat" {
  expect parse("3x set(1m on, (30s rest between sets))") fails Error {
    reason: :misplaced_between,
    line: 1,
    column: 16,
    ..,
  }
}

expect parse("3x(1s a, 2s b between sets)") fails Error {
  reason: :words_after_between,
  offset: 22,
  ..,
}

expect listing("3x(30s+5s on / 20s - 10s off)")
  == "30s on, 20s off, 35s on, 10s off, 40s on, 0s off"

expect listing("2x(2x(1s+1s a), 5s+1s b)") == "1s a, 2s a, 5s b, 1s a, 2s a, 6s b"

test "a billion climbing rounds have an exact total, and are searched at once" {
  routine = parse("1000000000x(1us+1us on)")
  expect routine.duration == 500_000_000_500_000_000us
  expect routine.at(5050us)?.step.position == 100 and routine.at(5049us)?.step.position == 99
  expect routine.at(routine.duration - 1us)?.step.duration == 1000s
}

test "a duration can fall to zero, but not below" {
  expect parse("4x(30s-10s on)").duration == 1m
  expect parse("5x(1h a, 30s-10s on)") fails Error { reason: :negative_duration, offset: 9, .. }
  expect parse("{Int.max_value()}x(1h-1h on)") fails Error { reason: :negative_duration, .. }
}

test "a rest is only judged in the rounds that it follows" {
  expect listing("3x(1s a, 2s-2s b between)") == "1s a, 2s b, 1s a, 0s b, 1s a"
  expect parse("4x(1s a, 2s-2s b between)") fails Error { reason: :negative_duration, .. }
}

expect parse("{Int.max_value()}x(0s+1h on)") fails Error { reason: :too_long, .. }
expect parse("1m+30s on") fails Error { reason: :change_outside_repeat, offset: 2, .. }
expect parse("2x(1m+30s+5s on)") fails Error { reason: :changes_twice, offset: 9, .. }

test "two changes for one repeat are refused, even if one of them is zero" {
  step = each("1m+0s+5s on", "1m+5s+0s on", "1m+0s per set-0s per set on", "1m on @ 1+0+5")
  expect parse("2x set(2x({step}))") fails Error { reason: :changes_twice, .. }
}

test "a change can follow any repeat around the step" {
  expect listing("2x set(2x(10s+5s per set a))") == "10s a, 10s a, 15s a, 15s a"
  changes = each("+1s-5s per set", "-5s per set+1s", " + 1s per round - 5s per set")
  expect listing("2x set(2x(10s{changes} a))") == "10s a, 11s a, 5s a, 6s a"
}

expect listing("2x set(2x(10s+5s per set-1s a))") == "10s a, 9s a, 15s a, 14s a"

test "a name that's used twice means the nearer repeat" {
  expect listing("2x lap(2x lap(1x(1s+1s per lap a)))") == "1s a, 2s a, 1s a, 2s a"
}

test "two changes that are only negative together are refused" {
  expect parse("2x set(2x(10s-5s-5s per set a))").duration == 20s
  expect parse("2x set(2x(10s-5s-6s per set a))") fails Error { reason: :negative_duration, .. }
}

test "a huge change that never takes effect overflows nothing" {
  most = Int.max_value()
  rests = ", 0s+13000000d per set b between".repeat(100)
  text = each("1x set({most}x(0s+13000000d per set a))", "{most}x set(1x(0s a{rests}))")
  expect parse(text).step(most - 1)?.start == 0s
}

expect parse("2x set(1s a), 2x(1s+1s per set b)") fails Error {
  reason: :unknown_repeat,
  offset: 27,
  ..,
}

test "a step can carry a value, which climbs or falls as a duration does" {
  text = "2x set(3x(1m scales @ 80+5+20 per set), 10m chill @ -40 between)"
  expect values(text) == [80, 85, 90, -40, 100, 105, 110]
  expect parse("3x(1s cool @ 5-10 per round)").step(2)?.value == -15
}

test "a value can reach either end of an Int, and no further" {
  expect parse("2x(1s a @ {Int.max_value() - 1}+1)").step(1)?.value == Int.max_value()
  expect parse("2x(1s a @ {Int.min_value() + 1}-1)").step(1)?.value == Int.min_value()
  expect parse("2x(1s a @ -1-{Int.min_value()})").step(1)?.value == Int.max_value()

  value = each(
    "{Int.max_value() - 1}+1",
    "{Int.min_value() + 1}-1",
    "9223372036854775808",
    "0-{Int.min_value()}",
  )
  expect parse("3x(1s a @ {value})") fails Error { reason: :value_out_of_range, .. }
}

expect parse("2x(1s a @ 0-9223372036854775808)").step(1)?.value == Int.min_value()
expect parse("2x(1s a @ -1+9223372036854775808)").step(1)?.value == Int.max_value()

test "a value can go from any Int to any other, and no further" (a: Int, b: Int) {
  from = each(a, Int.min_value(), Int.max_value())
  to: i128 = each(i128(b), Int.min_value(), Int.max_value()) + each(-1, 0, 1)
  change = each("+{to - from}", "-{from - to}")

  // Without a `per`, a fall from above zero to below it would be refused as a range.
  text = "2x(1s a @ {from}{change}{if to < 0 < from { " per round" } else { "" }})"
  if Int.of(to) is some(value) {
    expect parse(text).step(0)?.value == from and parse(text).step(1)?.value == value
  } else {
    expect parse(text) fails Error { reason: :value_out_of_range, .. }
  }
}

expect parse("1s a @ fast") fails Error { reason: :expected_value, offset: 7, .. }
expect parse("1s a @ 2.5") fails Error { reason: :expected_value, offset: 7, .. }
