// Checks durations that climb or fall, and which repeat a change follows.
import repeats { Error, parse }
import ./helpers { listing }

expect listing("3x(30s+5s on / 20s - 10s off)")
  == "30s on, 20s off, 35s on, 10s off, 40s on, 0s off"

expect listing("2x(2x(1s+1s a), 5s+1s b)") == "1s a, 2s a, 5s b, 1s a, 2s a, 6s b"

test "a billion climbing rounds have an exact total, and are searched at once" {
  routine = parse("1000000000x(1us+1us on)")
  expect routine.duration == 500_000_000_500_000_000us
  expect routine.at(5050us)?.step.position == 100 and routine.at(5049us)?.step.position == 99
  expect routine.at(routine.duration - 1us)?.step.duration == 1000s
}

test "a duration can fall to zero, but not below" {
  expect parse("4x(30s-10s on)").duration == 1m
  expect parse("5x(1h a, 30s-10s on)") fails Error { reason: :negative_duration, offset: 9, .. }
  expect parse("{Int.max_value()}x(1h-1h on)") fails Error { reason: :negative_duration, .. }
}

test "two changes that are only negative together are refused" {
  expect parse("2x set(2x(10s-5s-5s per set a))").duration == 20s
  expect parse("2x set(2x(10s-5s-6s per set a))") fails Error { reason: :negative_duration, .. }
}

test "a huge change that never takes effect overflows nothing" {
  most = Int.max_value()
  rests = ", 0s+13000000d per set b between".repeat(100)
  text = each("1x set({most}x(0s+13000000d per set a))", "{most}x set(1x(0s a{rests}))")
  expect parse(text).step(most - 1)?.start == 0s
}

expect parse("{Int.max_value()}x(0s+1h on)") fails Error { reason: :too_long, .. }
expect parse("1m+30s on") fails Error { reason: :change_outside_repeat, offset: 2, .. }
expect parse("2x(1m+30s+5s on)") fails Error { reason: :changes_twice, offset: 9, .. }

test "two changes for one repeat are refused, even if one of them is zero" {
  step = each("1m+0s+5s on", "1m+5s+0s on", "1m+0s per set-0s per set on", "1m on @ 1+0+5")
  expect parse("2x set(2x({step}))") fails Error { reason: :changes_twice, .. }
}

test "a change can follow any repeat around the step" {
  expect listing("2x set(2x(10s+5s per set a))") == "10s a, 10s a, 15s a, 15s a"
  changes = each("+1s-5s per set", "-5s per set+1s", " + 1s per round - 5s per set")
  expect listing("2x set(2x(10s{changes} a))") == "10s a, 11s a, 5s a, 6s a"
}

expect listing("2x set(2x(10s+5s per set-1s a))") == "10s a, 9s a, 15s a, 14s a"

test "a name that's used twice means the nearer repeat" {
  expect listing("2x lap(2x lap(1x(1s+1s per lap a)))") == "1s a, 2s a, 1s a, 2s a"
}

test "a repeat's name has to match exactly" {
  expect parse("2x Set(2x set(1s+1s per Set a))").step(1)?.duration == 1s
  expect parse("2x Set(1s+1s per {each("set", "SET", "Se", "Sets", "round")} a)") fails Error {
    reason: :unknown_repeat,
    ..,
  }
}

expect parse("2x set(1s a), 2x(1s+1s per set b)") fails Error {
  reason: :unknown_repeat,
  offset: 27,
  ..,
}
