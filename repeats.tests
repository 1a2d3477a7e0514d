// Checks the totals and lookups of plain and counted routines, and their limits. Each other part of
// the notation has a file in tests/.
import ./tests/helpers { listing }

test "a list of steps has exact totals" {
  routine = parse("5m warm up, 30s on / 15.5s off")
  expect routine.step_count == 3 and routine.duration == 5m + 45.5s
}

test "a step is found by its position" {
  routine = parse("30s on / 15s off")
  expect routine.step(1)
    == Step { name: "off", position: 1, start: 30s, duration: 15s, value: none, levels: [] }
  expect routine.step(each(Int.min_value(), -1, 2, Int.max_value())) is none
}

test "a step has its first moment but not its last" {
  routine = parse("30s on / 15s off")
  expect routine.at(each(0s, 30s - 1us))?.step.name == "on"
  expect routine.at(each(30s, 45s - 1us))?.step.name == "off"
  expect routine.at(each(-1us, 45s)) is none
}

test "the time remaining is given for the step and for the routine" {
  now = parse("30s on / 15s off").at(10s)
  expect now?.step_remaining == 20s and now?.routine_remaining == 35s
}

test "a step that takes no time has a position, but is never running" {
  routine = parse("0s beep, 1s on, 0s beep, 0s beep, 1s off, 0s beep")
  expect routine.step(each(0, 2, 3, 5))?.name == "beep"
  expect routine.at(0s)?.step.position == 1 and routine.at(1s)?.step.position == 4
  expect routine.at(2s) is none and parse("0s beep").at(0s) is none
}

test "a routine can be as long as a Duration, and no longer" {
  expect parse("1152921504606846975us on, 1us off").duration.micros() == 1 << 60
  expect parse("1152921504606846975us on, 2us off") fails Error { reason: :too_long, .. }
}

expect listing("2x(2x(1s a / 2s b), 3s c)")
  == "1s a, 2s b, 1s a, 2s b, 3s c, 1s a, 2s b, 1s a, 2s b, 3s c"

test "a lookup gives the round at each level" {
  routine = parse("3x(4x(30s on / 15s off), 2m rest)")
  expect routine.step_count == 27 and routine.duration == 15m

  levels: List<Level> = [
    Level { name: "round", round: 2, rounds: 3 },
    Level { name: "round", round: 3, rounds: 4 },
  ]
  step = Step { name: "on", position: 13, start: 6.5m, duration: 30s, value: none, levels }
  expect routine.at(6m + 40s) == Progress { step, step_remaining: 20s, routine_remaining: 500s }
  expect routine.step(26)?.levels == [Level { name: "round", round: 3, rounds: 3 }]
}

test "a group with no count adds no level" {
  expect parse("(1s a, 2x((2s b / 3s c)))").step(3) == parse("1s a, 2x(2s b, 3s c)").step(3)
}

test "a routine far too large to write out is searched at once" {
  routine = parse("1000000x(1000000x(500000x(1us on / 1us off)))")
  expect routine.step_count == 1_000_000_000_000_000_000
  expect routine.at(123_456_654_321_000_003us) is some(now)
    and now.step.name == "off"
    and now.step.levels.map(level => level.round) == [123_457, 654_322, 2]
}

test "a routine can have as many steps as an Int can count, and no more" {
  most = Int.max_value()
  expect parse("{most}x(0s a)").step(most - 1)?.levels
    == [Level { name: "round", round: most, rounds: most }]

  text = each("{most}x(0s a), 0s b", "2x({most}x(0s a))", "9223372036854775808x(0s a)")
  expect parse(text) fails Error { reason: :too_many_steps, .. }
}

fn nested(opening: Str, depth: Size) -> Text { "{opening.repeat(depth)}1s a{")".repeat(depth)}" }

test "brackets go 64 deep" {
  opening = each("(", "1x(")
  expect listing(nested(opening, 64)) == "1s a"
  expect parse(nested(opening, each(65, 10_000))) fails Error { reason: :too_deep, .. }
}

expect parse("1000000x(1000000x(1h on))") fails Error { reason: :too_long, .. }
