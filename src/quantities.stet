// Reads the numbers in a routine. `time.parse_duration` won't do here, because it rounds, and a
// repeat would multiply the error.
part quantities_lemmas

import scan { Scanner }
import unicode
import ./errors { error_at, error_here }
import ./sequence { RoundCount }

const digits = ascii_set("0123456789")

// A number as it's written. It's wide enough for the change from any Int to any other.
pub type Amount = i128 where -(1 << 64) < it < 1 << 64

table unit_named(name: Str) -> Duration? {
  "d" or "day" or "days"                    => 24h
  "h" or "hr" or "hrs" or "hour" or "hours" => 1h
  "m" or "min" or "mins" or "minute" or "minutes" => 1m
  "s" or "sec" or "secs" or "second" or "seconds" => 1s
  "ms"                                      => 1ms
  "us"                                      => 1us
  else                                      => none
}

// Skips whitespace, and says whether a digit comes next.
pub fn is_at_number(edit input: Scanner) -> Bool {
  input.skip_to_token() is some(byte) and byte.is_digit()
}

// Consumes a count such as 3x, if one comes next.
pub fn eat_round_count(edit input: Scanner) -> RoundCount? {
  var ahead = input
  number = ahead.eat_while(digits)
  if number.is_empty() { return none }
  if not (ahead.eat_token("x") or ahead.eat("X") or ahead.eat("×")) { return none }

  count = number.to_int() else fail error_here(input, :too_many_steps)
  rounds = RoundCount.of(count) else fail error_here(input, :no_rounds)
  input = ahead
  rounds
}

// Consumes a + or a -, and returns 1 or -1.
pub fn eat_sign(edit input: Scanner) -> Int? {
  if input.eat_token("+") { 1 } else if input.eat_token("-") { -1 } else { none }
}

// Reads a whole number, which may be negative.
pub fn read_value(edit input: Scanner) -> Amount {
  _ = input.skip_to_token()
  start = input.offset()
  is_negative = input.eat("-")
  number = input.eat_while(digits)
  if number.is_empty() or input.peek_byte() == '.' { fail error_at(input, start, :expected_value) }

  size = i128(number.to_u64() else fail error_at(input, start, :value_out_of_range))
  if is_negative { -size } else { size }
}

// Reads a duration such as 30s, 1.5h or 1m 30s.
pub fn read_duration(edit input: Scanner) -> Duration {
  claim input.remaining() <= old input.remaining()

  if not is_at_number(edit input) { fail error_here(input, :expected_duration) }

  start = input.offset()
  var total = 0s, previous_unit: Duration? = none
  while is_at_number(edit input) {
    term_start = input.offset()
    whole = read_digits(edit input)
    fraction = if input.eat(".") { read_digits(edit input) } else { "" }
    unit = read_unit(edit input)
    if previous_unit is some(previous) and unit >= previous {
      fail error_at(input, term_start, :units_out_of_order)
    }

    part = fraction_of(unit, fraction) else fail error_at(input, term_start, :too_precise)
    total = plus_term(total, whole, unit, part) else fail error_at(input, start, :too_long)
    previous_unit = unit
  }

  total
}

fn read_digits(edit input: Scanner) -> Str {
  claim if succeeds { result.size > 0 and are_digits(result) }

  found = input.eat_while(digits)
  if found.is_empty() { fail error_here(input, :expected_digit) }
  found
}

fn read_unit(edit input: Scanner) -> Duration {
  _ = input.skip_to_token()
  start = input.offset()
  name = input.eat_chars_while(unicode.is_letter)
  unit_named(name) else fail error_at(input, start, :expected_unit)
}

// Returns the part of a unit that the digits after a decimal point stand for, or none if that isn't
// a whole number of microseconds. Working from the last digit keeps the numbers small.
fn fraction_of(unit: Duration, fraction: Str) -> Duration? {
  proved require 0s < unit <= 24h and are_digits(fraction)
  claim never panics
  claim (result is not none) == is_whole(unit.micros(), fraction)
  claim if result is some(part) {
    0s <= part < unit
      and part.micros() * 10.power(fraction.size) == unit.micros() * numerator(fraction)
  }

  var part = 0s
  for at, digit in reverse fraction.bytes {
    invariant 0s <= part < unit
    invariant part.micros() * 10.power(fraction.size - at)
      == unit.micros() * numerator(fraction.bytes[at..])

    tenfold = part + unit * Int(digit - '0')
    proof last_digits_are_whole(unit.micros(), fraction, at)
    prove tenfold.micros() * 10.power(fraction.size - at - 1)
      == unit.micros() * numerator(fraction.bytes[at..])
    proof tenth_is_whole(tenfold.micros(), 10.power(fraction.size - at - 1))
    if tenfold % 10us != 0s { return none }
    part = tenfold / 10
  }

  part
}

// Returns total + whole * unit + part, or none if that's too long. A Duration's own operators would
// clamp it.
fn plus_term(total: Duration, whole: Str, unit: Duration, part: Duration) -> Duration? {
  proved require total >= 0s and unit > 0s and part >= 0s and are_digits(whole) and whole.size > 0
  spec exact = total.micros() + value_of_digits(whole, 10) * unit.micros() + part.micros()
  claim (result is not none) == (exact <= 1 << 60)
  claim if result is some(sum) { sum.micros() == exact }

  whole_micros = try (try whole.to_int()).checked_mul(unit.micros())
  Duration.checked_from_micros(try whole_micros.checked_add(total.micros() + part.micros()))
}

// The claims above are written in these terms.

spec fn are_digits(text: [u8]) -> Bool {
  every byte in text { '0' <= byte <= '9' }
}

// The digits after a decimal point stand for this, divided by 10 for each of them.
spec fn numerator(fraction: [u8]) -> Int {
  digit = fraction.first() else return 0
  (digit - '0') * 10.power(fraction.size - 1) + numerator(fraction[1..])
}

// Whether this fraction of a unit is a whole number of microseconds.
spec fn is_whole(unit: Int, fraction: [u8]) -> Bool {
  unit * numerator(fraction) % 10.power(fraction.size) == 0
}
