test "a list of steps has exact totals" {
  routine = parse("5m warm up, 30s on / 15.5s off")
  expect routine.step_count == 3 and routine.duration == 5m + 45.5s
}

test "a step is found by its position" {
  routine = parse("30s on / 15s off")
  expect routine.step(1) == Step { name: "off", position: 1, start: 30s, duration: 15s }
  expect routine.step(each(Int.min_value(), -1, 2, Int.max_value())) is none
}

test "a step has its first moment but not its last" {
  routine = parse("30s on / 15s off")
  expect routine.at(each(0s, 30s - 1us))?.step.name == "on"
  expect routine.at(each(30s, 45s - 1us))?.step.name == "off"
  expect routine.at(each(-1us, 45s)) is none
}

test "the time remaining is given for the step and for the routine" {
  now = parse("30s on / 15s off").at(10s)
  expect now?.step_remaining == 20s and now?.routine_remaining == 35s
}

test "a step that takes no time has a position, but is never running" {
  routine = parse("0s beep, 1s on, 0s beep, 0s beep, 1s off, 0s beep")
  expect routine.step(each(0, 2, 3, 5))?.name == "beep"
  expect routine.at(0s)?.step.position == 1 and routine.at(1s)?.step.position == 4
  expect routine.at(2s) is none and parse("0s beep").at(0s) is none
}

test "a routine can be as long as a Duration, and no longer" {
  expect parse("1152921504606846975us on, 1us off").duration.micros() == 1 << 60
  expect parse("1152921504606846975us on, 2us off") fails Error { reason: :too_long, .. }
}

expect parse("") fails Error { reason: :expected_duration, offset: 0, .. }
expect parse("30s on,") fails Error { reason: :expected_duration, offset: 7, .. }
expect parse("30s on 15s off") fails Error { reason: :expected_separator, offset: 7, .. }

test "an error says what's wrong and where" {
  message = {
    _ = parse("30s on,\n1s é, 15 off")
    "parsed"
  } catch error {
    "{error}"
  }

  expect message == "line 2, column 10: expected a unit: d, h, m, s, ms or us"
}
