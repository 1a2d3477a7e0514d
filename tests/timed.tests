// Examples of repeats that are set by the clock.
import repeats { Error, Level, Routine, Step, parse }

fn totals(text: Str) -> (Int, Duration) {
  routine = parse(text)
  (routine.step_count, routine.duration)
}

fn last_step(text: Str) -> Step {
  routine = parse(text)
  routine.step(routine.step_count - 1) else panic("a routine has a step")
}

// Such as "5s on, set 2 of 2, round 2 of 4".
fn describe(step: Step) -> Text {
  rounds = step.levels.map(level => ", {level.name} {level.round} of {level.rounds}")
  "{step.duration} {step.name}{rounds.join("")}"
}

test "within runs whole rounds, and what follows starts when they end" {
  text = "5m warm up, WITHIN 11m(1m jog, 2m walk), 5m cool down"
  expect totals(text) == (8, 19m)
  expect last_step(text).name == "cool down" and last_step(text).start == 14m
  expect totals("within 4m(30s+10s on @ 80+5)") == (4, 3m)
  expect describe(last_step("within 8h cycle(50m hot, 25m cold)")) == "1500s cold, cycle 6 of 6"
}

test "a round fits in a within without the rests after it" {
  text = "within {each("150s", "181s", "239s")}(1m on, 30s rest between)"
  expect totals(text) == (3, 150s) and describe(last_step(text)) == "60s on, round 2 of 2"
}

test "a round of a within may end as the time is up, but not start then" {
  expect totals("within 1m(30s on, 0s beep)") == (4, 1m)
  expect totals("within 105s(30s-5s on)") == (6, 105s)
}

test "a round that doesn't fit in a within isn't checked" {
  expect totals("within 7m1s(30s+5s off, 30s-5s on)") == (14, 7m)
  expect parse("within 8m(30s+5s off, 30s-5s on)") fails Error { reason: :negative_duration, .. }
  expect totals("within 119s(1m on @ {Int.max_value()}+1)") == (1, 1m)
  expect parse("within 2m(1m on @ {Int.max_value()}+1)") fails Error {
    reason: :value_out_of_range,
    ..,
  }
}

test "the step that's blamed is the first to fall below zero" {
  expect parse("within 1h(30s-4s a, 30s-10s b, 0s+14s c)") fails Error {
    reason: :negative_duration,
    offset: 20,
    ..,
  }
}

expect parse("within 20s(30s on)") fails Error { line: 1, column: 1, .. }

test "for and within are ordinary words in names" {
  expect totals("2x for(30s for time, 10s within reach)") == (4, 80s)
  expect describe(last_step("within 1m within(20s+0s per within for)")) == "20s for, within 3 of 3"
}

test "timed repeats go 64 deep, and are parsed at once" {
  nested = "{"within 1000d(".repeat(64)}3us on{")".repeat(64)}"
  expect totals(nested) == (28_800_000_000_000, 24_000h)
  expect parse("({nested})") fails Error { reason: :too_deep, .. }
}
