import ./errors { Error }

fn duration(text: Str) -> Duration {
  var input = scan.new(text)
  read_duration(edit input)
}

expect duration("30s") == 30s
expect duration("2 minutes") == 2m
expect duration("1m 30s") == 90s
expect duration("1d2h3m4s5ms6us") == 26h + 3m + 4s + 5ms + 6us

expect duration("s") fails Error { reason: :expected_duration, offset: 0, .. }
expect duration("1.s") fails Error { reason: :expected_digit, offset: 2, .. }
expect duration("1m30") fails Error { reason: :expected_unit, offset: 4, .. }
expect duration("30 squats") fails Error { reason: :expected_unit, offset: 3, .. }
expect duration("30s 15s") fails Error { reason: :units_out_of_order, offset: 4, .. }

test "a fraction is exact or refused" {
  expect duration("1.5h") == 90m
  expect duration("0.000001s") == 1us
  expect duration("0.00000005m") == 3us
  expect duration("0.25{"0".repeat(100)}s") == 250ms
  expect duration(each("0.5us", "0.0000001s", "0.00000001m")) fails Error {
    reason: :too_precise,
    ..,
  }
}

test "any number of microseconds reads back from seconds" (micros: Size) {
  expect duration("{micros / 1_000_000}.{(micros % 1_000_000).zero_pad(6)}s").micros() == micros
}

test "the longest Duration is read, and nothing longer" {
  expect duration("1152921504606.846976s").micros() == 1 << 60
  longer =
    each("1152921504606.846977s", "1152921504606s 847ms", "999999999d", "99999999999999999999us")
  expect duration(longer) fails Error { reason: :too_long, offset: 0, .. }
}
