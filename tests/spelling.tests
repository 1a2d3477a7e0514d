// Checks how durations, counts, repeats' names, keywords, whitespace and punctuation are spelled.
import repeats { Error, Level, parse }
import ./helpers { listing, totals }

const units: List<(Text, Int)> = [
  ("d day days", 86_400_000_000),
  ("h hr hrs hour hours", 3_600_000_000),
  ("m min mins minute minutes", 60_000_000),
  ("s sec secs second seconds", 1_000_000),
  ("ms", 1000),
  ("us", 1),
]

test "each unit has its length, and is only read in lower case" {
  for (words, micros) in units {
    for word in words.words() {
      expect parse("7{word} on").duration.micros() == 7 * micros
      expect parse("7{word.upper_ascii()} on") fails Error { reason: :expected_unit, .. }
    }
  }
}

test "units go from largest to smallest, with none used twice" {
  (first_words, first) = units[each(0..units.size)]
  (second_words, second) = units[each(0..units.size)]
  text = "1{first_words.cut(' ').0} 1{second_words.cut_last(' ').1 else second_words} on"
  if first > second {
    expect parse(text).duration.micros() == first + second
  } else {
    expect parse(text) fails Error { reason: :units_out_of_order, .. }
  }
}

test "m always means minutes, so a distance goes in a quoted name" {
  expect parse("400m run").duration == 400m and parse("1m90s run").duration == 150s
  expect parse(`90s "400m run"`).step(0) is some(step)
    and step.name == "400m run"
    and step.duration == 90s
}

expect listing(" 2 × ( 1s a ) , 1X(2s b)") == "1s a, 1s a, 2s b"

test "a count takes the x that follows it, even from a word" {
  expect parse("3 Xylophone(30s on)").step(2)?.levels[0].name == "ylophone"
}

test "keywords and a count's x can be in any case" {
  times = each("x", "X")
  per = each("per", "PER", "pEr")
  between = each("between", "BETWEEN", "beTween rounds", "between ROUNDS")
  routine = parse("3{times} set(2x(1s+1s {per} set a), 10s b {between})")
  expect routine.step_count == 8 and routine.duration == 32s
}

test "a repeat can have a name" {
  expect parse("3x set(4x(30s on))").step(6)?.levels
    == [Level { name: "set", round: 2, rounds: 3 }, Level { name: "round", round: 3, rounds: 4 }]
}

test "a repeat's name can have a keyword in it" {
  name = each("per", "per-set", "reps_PER_side", "between", "in-between")
  expect totals("3x {name}(4x(30s+5s per {name} on))") == (12, 420s)
}

test "a line break is only whitespace, and a name's words are joined by single spaces" {
  gap = each("\n", "\r\n", "\t", "  \n\n ")
  routine = parse(" 2 x set ( 1 m 30 s + 1 s per set warm up @ 5 + 1 ) ".replace(" ", gap))
  expect routine.step(1) is some(step)
    and step.name == "warm up"
    and step.duration == 91s
    and step.value == 6

  expect parse("30s on{gap}15s off") fails Error { reason: :expected_separator, .. }
}

test "a space that isn't ASCII, or a byte order mark, is refused outside quotes" {
  odd = each("\u{a0}", "\u{3000}", "\u{feff}")
  expect parse("{odd}30s on") fails Error { reason: :expected_duration, offset: 0, .. }
  expect parse("30s{odd}on") fails Error { reason: :expected_name, offset: 3, .. }
  expect parse("30s \"{odd}\"").step(0)?.name == odd
}

test "an empty routine, empty brackets and a stray separator are refused" {
  text = each("", " \n", "()", "2x( )", "1s a, ()", "1s a /", "(1s a,)", "2x(1s a /)", ", 1s a")
  expect parse(text) fails Error { reason: :expected_duration, .. }
}

test "a number that's too large is refused, even where it never takes effect" {
  expect parse("1x(1s+20000000d a)") fails Error { reason: :too_long, .. }
  expect parse("1x(1s a @ 0+18446744073709551616)") fails Error { reason: :value_out_of_range, .. }
}

expect parse("") fails Error { reason: :expected_duration, offset: 0, .. }
expect parse("30s on,") fails Error { reason: :expected_duration, offset: 7, .. }
expect parse("30s on 15s off") fails Error { reason: :expected_separator, offset: 7, .. }
expect parse("1s a, 0x(1s b)") fails Error { reason: :no_rounds, offset: 6, .. }
expect parse("4x 30s on / 15s off") fails Error { reason: :expected_bracket, offset: 3, .. }
expect parse("4x()") fails Error { reason: :expected_duration, offset: 3, .. }
expect parse("4x(2x(1s a)") fails Error { reason: :unclosed_bracket, offset: 2, .. }
expect parse("4x(1s a))") fails Error { reason: :unopened_bracket, offset: 8, .. }
expect parse("4x(1s a 2s b)") fails Error { reason: :expected_separator, offset: 8, .. }
