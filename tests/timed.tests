// Examples of repeats that are set by the clock.
import repeats { Error, Level, Step, parse }
import ./helpers { listing, refusal, totals, values }

fn last_step(text: Str) -> Step {
  routine = parse(text)
  routine.step(routine.step_count - 1) else panic("a routine has a step")
}

// Such as "5s on, set 2 of 2, round 2 of 4".
fn describe(step: Step) -> Text {
  rounds = step.levels.map(level => ", {level.name} {level.round} of {level.rounds}")
  "{step.duration} {step.name}{rounds.join("")}"
}

test "within runs whole rounds, and what follows starts when they end" {
  text = "5m warm up, WITHIN 11m(1m jog, 2m walk), 5m cool down"
  expect totals(text) == (8, 19m)
  expect last_step(text).name == "cool down" and last_step(text).start == 14m
  expect totals("within 4m(30s+10s on @ 80+5)") == (4, 3m)
  expect describe(last_step("within 8h cycle(50m hot, 25m cold)")) == "1500s cold, cycle 6 of 6"
}

test "a round fits in a within without the rests after it" {
  text = "within {each("150s", "181s", "239s")}(1m on, 30s rest between)"
  expect totals(text) == (3, 150s) and describe(last_step(text)) == "60s on, round 2 of 2"
}

test "a round of a within may end as the time is up, but not start then" {
  expect totals("within 1m(30s on, 0s beep)") == (4, 1m)
  expect totals("within 105s(30s-5s on)") == (6, 105s)
}

test "a round that doesn't fit in a within isn't checked" {
  expect totals("within 7m1s(30s+5s off, 30s-5s on)") == (14, 7m)
  expect parse("within 8m(30s+5s off, 30s-5s on)") fails Error { reason: :negative_duration, .. }
  expect totals("within 119s(1m on @ {Int.max_value()}+1)") == (1, 1m)
  expect parse("within 2m(1m on @ {Int.max_value()}+1)") fails Error {
    reason: :value_out_of_range,
    ..,
  }
}

test "a fault in the first round of a within is blamed, even if that round doesn't fit" {
  expect parse("within 1m(2m a, 5x(1s-1s b))") fails Error {
    reason: :negative_duration,
    line: 1,
    column: 20,
    ..,
  }
}

test "the step that's blamed is the first to fall below zero" {
  expect parse("within 1h(30s-4s a, 30s-10s b, 0s+14s c)") fails Error {
    reason: :negative_duration,
    offset: 20,
    ..,
  }
}

test "a negative rest is blamed ahead of a step in the round after it" {
  (text, column) = each(
    ("for 1h(20s-10s on, 10s-10s rest between)", 20),
    ("within 1h(20s-10s on, 10s-10s rest between)", 23),
    ("for 1h(20s-10s on, 30s-10s rest between)", 8),
    ("2x set(for 1h(20s-10s on, 10s-10s rest between))", 27),
    ("for 1h(10s on, 20s-10s a between, 0s-10s b between)", 35),
  )

  expect refusal(text) is some(error)
    and (error.reason, error.line, error.column) == (:negative_duration, 1, column)

  expect totals("for 40s(20s-10s on, 10s-10s rest between)") == (3, 40s)
}

test "for cuts short the step that's running when its time is up" {
  text = "5m warm up, for 11m(1m jog, 2m walk), 5m cool down"
  expect totals(text) == (10, 21m)
  expect parse(text).at(15m + 30s) is some(now)
    and describe(now.step) == "60s walk, round 4 of 4"
    and now.step_remaining == 30s
    and now.routine_remaining == 5m + 30s
}

test "a for never ends on its own rest between rounds" {
  text = "for 181s(1m on, 30s rest between)"
  expect totals(text) == (5, 181s) and describe(last_step(text)) == "1s on, round 3 of 3"

  shorter = "for {each("150s", "170s", "3m")}(1m on, 30s rest between)"
  expect totals(shorter) == (3, 150s) and describe(last_step(shorter)) == "60s on, round 2 of 2"
}

test "a for never ends on the rest of a repeat inside it" {
  sets = "set(4x(30s on, 10s off between), 1m rest between)"
  expect totals("for 255s {sets}") == (11, 255s)
  expect describe(last_step("for 255s {sets}")) == "5s on, set 2 of 2, round 2 of 4"

  shorter = "for {each("245s", "250s")} {sets}"
  expect totals(shorter) == (9, 240s)
  expect describe(last_step(shorter)) == "30s on, set 2 of 2, round 1 of 4"
}

test "all of the rests at the end of a for are left out, and nothing else" {
  time = each(11..=20)
  text = "for {time}s(2x(10s on, 0s beep, 5s a between, 0s b between, 5s c between)), 1s next"
  expect totals(text) == (3, 11s) and parse(text).step(1)?.name == "beep"
  expect totals("for 1m(0s beep, 10s rest between)") == (11, 50s)
}

test "a ladder climbs or falls until the time is up" {
  expect listing("for 4m(30s+10s on @ 80+5)") == "30s on, 40s on, 50s on, 60s on, 60s on"
  expect last_step("for 4m(30s+10s on @ 80+5)").value == 100
  expect listing("for 95s(30s-5s on)") == "30s on, 25s on, 20s on, 15s on, 5s on"
  expect parse("for 2m(30s-5s on)") fails Error { reason: :negative_duration, .. }
  expect listing("for 2s(0s+1s on)") == "0s on, 1s on, 1s on"
}

test "a timed repeat's time counts from its own start, each time that it runs" {
  text = "3x set(for 100s(30s on @ 80+5 per set, 15s off), 1m rest between)"
  expect totals(text) == (17, 7m) and last_step(text).value == 90
  expect describe(last_step(text)) == "10s on, set 3 of 3, round 3 of 3"
}

test "a value in a timed repeat can change with that repeat and with one outside it" {
  text = "2x set(for 50s(20s on @ 10+1+100 per set), 10s rest between sets)"
  expect listing(text) == "20s on, 20s on, 10s on, 10s rest, 20s on, 20s on, 10s on"
  expect values(text) == [10, 11, 12, none, 110, 111, 112]
}

test "a for can hold a within" {
  text = "for 100s(within 50s(20s on), 15s off)"
  expect listing(text) == "20s on, 20s on, 15s off, 20s on, 20s on, 5s off"
  expect describe(last_step(text)) == "5s off, round 2 of 2"
}

test "a repeat that's cut short from further out reports the rounds that it would have had" {
  text = "for 210s set(for 100s(30s on, 15s off), 1m rest between)"
  expect totals(text) == (9, 210s)
  expect describe(last_step(text)) == "5s on, set 2 of 2, round 2 of 3"
}

expect totals("for 1m(30s on, 0s beep)") == (3, 1m)

test "a round of a for is only checked if it begins, and then all of it is" {
  expect totals("for 7m(30s+5s off, 30s-5s on)") == (13, 7m)
  expect parse("for 7m1s(30s+5s off, 30s-5s on)") fails Error { reason: :negative_duration, .. }
  expect parse("for 1s(5x(30s-10s on))") fails Error { reason: :negative_duration, .. }
  expect parse("for 1s(1s a, 2x(1s b @ {Int.max_value()}+1))") fails Error {
    reason: :value_out_of_range,
    ..,
  }

  expect parse("for 2s(1s a, {Int.max_value()}x(0s b))") fails Error { reason: :too_many_steps, .. }
  expect parse("for 13000000d(10000000d a)") fails Error { reason: :too_long, offset: 0, .. }
}

test "what's cut off doesn't count toward the totals around it" {
  expect totals("13000000d a, 1000x(for 1s(13000000d b))").0 == 1001

  many = "{1 << 62}x(0s a)"
  expect totals("{many}, for 1s(1s b, {many})") == ((1 << 62) + 1, 1s)
  expect last_step("{many}, for 1s(2s b, {many})").duration == 1s
}

test "a negative rest can't win back time that's up" {
  expect totals("for 190s(1m on, 10s-10s rest between)") == (5, 190s)
  expect parse("for 191s(1m on, 10s-10s rest between)") fails Error { offset: 16, .. }

  rests = "30s sit between, 0s-10s walk between"
  expect totals("for 3m(1m on, {rests})") == (4, 150s)
  expect parse("for 181s(1m on, {rests})") fails Error { reason: :negative_duration, .. }
}

test "a for of trillions of rounds is parsed at once" {
  text = "for 1000d(3us on, 4us off)"
  expect totals(text) == (24_685_714_285_715, 24_000h)

  rounds = 12_342_857_142_858
  expect last_step(text).name == "on" and last_step(text).duration == 1us
  expect last_step(text).levels == [Level { name: "round", round: rounds, rounds }]
  expect totals("for {1 << 60}us(1us on)").0 == 1 << 60
}

test "a time or a change that makes no sense is refused where it's written" {
  (text, column) = each(
    ("for 0s(30s on)", 1),
    ("for 1m(0s beep)", 1),
    ("within 20s(30s on)", 1),
    ("3x(for 5m+1m(30s on))", 10),
    ("3x set(for 5m(30s+5s per set on))", 18),
  )

  expect refusal(text) is some(error) and error.line == 1 and error.column == column
}

test "for and within are ordinary words in names" {
  expect totals("2x for(30s for time, 10s within reach)") == (4, 80s)
  expect describe(last_step("within 1m within(20s+0s per within for)")) == "20s for, within 3 of 3"
}

test "timed repeats go 64 deep, and are parsed at once" {
  nested = "{each("for 1000d(", "within 1000d(").repeat(64)}3us on{")".repeat(64)}"
  expect totals(nested) == (28_800_000_000_000, 24_000h)
  expect parse("({nested})") fails Error { reason: :too_deep, .. }
}
