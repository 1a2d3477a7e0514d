// Checks that a refusal says what's wrong and where.
import repeats { Error, Reason }
import ./helpers { error_after, refusal }

const most = Int.max_value()

// Texts that are refused for each reason, with a ^ at the place that's reported.
fn examples(reason: Reason) -> List<Text> {
  match reason {
    :expected_duration => ["^", " ^", "1s a, ^", "1s a / ^/ 1s b", "(^)", "2x(1s a, ^)", "^.5s a"]
    :expected_digit => ["1.^s a", "1m 1.^ 5s a", "2x(1s+1.^s a)"]
    :expected_unit => ["30 ^squats", "1m30^", "30^S on", "1^µs a", "1.5^x(1s a)"]
    :units_out_of_order => ["30s ^15s on", "1s^1m on", "1h 1min ^1m on"]
    :too_precise => ["^0.5us a", "1m ^0.0000001s a"]
    :expected_name => ["1s^", "1s ^, 1s b", `1s ^""`, "1s ^_a", "2x(1s a, 1s ^between)"]
    :unclosed_quote => [`1s ^"a`, `1s "a", 1s ^"b, 1s c`]
    :expected_separator => ["1s a ^2s b", "(1s a ^2s b)", "1s a^-", `1s "a"^"b"`, "(1s a) ^(1s b)"]
    :expected_bracket => ["4x ^30s on", "4x^", "4x warm ^up(1s a)"]
    :unclosed_bracket => ["^(1s a", "4x set ^( 2x(1s a) ", "(1s a, ^(1s b"]
    :unopened_bracket => ["1s a^)", "2x(1s a) ^)"]
    :too_deep => ["{"(".repeat(65)}^1s a", "{"1x(".repeat(65)}^1s a", "{"(2x(".repeat(32)}2x(^1s a"]
    :no_rounds => ["^0x(1s a)", "2x(1s a, ^00 × (1s b))"]
    :words_after_between => [
      "2x(1s a, 1s b between ^sets)",
      "2x(1s a, 1s b between rounds ^c)",
      "2x set(1s a, 1s b between sets ^c)",
      "2x set(1s a), 2x(1s a, 1s b between ^sets)",
      "1s a between ^cones",
    ]
    :misplaced_between => [
      "1s a, ^1s b between",
      "3x(^1s b between, 1s c between)",
      "3x(1s a, ^1s b between, 1s c between, 1s d)",
      "3x(1s a, (1s b, ^1s c between))",
    ]
    :change_outside_repeat => ["1m ^+ 30s on", "(1m^-30s on)", "1m on @ 1^+1"]
    :unknown_repeat => ["2x(1s+1s per ^set a)", "2x set(1s+1s per ^round a)", "2x(1s+1s per ^)"]
    :changes_twice => ["2x(1m+1s ^- 1s on)", "2x set(2x(1m+1s per set+1s^+1s per set on))"]
    :negative_duration => ["5x(1s a, ^3s-1s b)", "4x(1s a, 1s b between, ^1s-1s c between)"]
    :expected_value => ["1s a @^", "1s a @ ^2.5", "1s a @ ^- 5", "1s a @ ^+5", "2x(1s a @ 1+^)"]
    :value_out_of_range => [
      "1s a @ ^{most}0",
      "2x(1s a @ 1+^{most}0)",
      "2x(1s a, ^1s b @ {most}+1)",
    ]
    :too_many_steps => [
      "^{most}0x(0s a)",
      "2x({most}x(0s a), ^0s b)",
      "0s a, ^2x({most}x(0s a))",
      "0s a, ^{most}x(0s b, 0s c between)",
      "{most}x a({most}x b({most}x(^0s a @ 0+{most}+{most} per a+{most} per b)))",
    ]
    :too_long => [
      "1s a, ^20000000d b",
      "2x(1s+^20000000d a)",
      "1s a, ^{most}x(0s+1h b)",
      "^{most / 3}x(0s+30us a), {most / 3}x(0s+30us b)",
      "1s a, ^{most / 3}x(0s+30us b, 0s+30us c between)",
      "2x(1s a, 13000000d b between, ^13000000d c between)",
    ]
    :per_in_name => [
      "2x set(2x(1s+1s a ^per set))",
      "2x(1s+1s ^Per-round a)",
      "2x(1s+1s per round ^per round a)",
      "1x(1s a, 1s-0s é_^per between)",
    ]
    :round_is_further_out => [
      "2x(2x rep(1s a, 1s b ^between rounds))",
      `1x ROUND(1x rep(1s a, 1s b between, 1s "c" @ 5 ^Between Rounds))`,
    ]
    :joined_between => [
      "2x(1s a, 1s b ^between-rounds)",
      "1s é-^BETWEEN",
      "1x(1s a_^between_b between)",
      "1s é-In^between",
    ]
    :no_time => ["^for 0s(1s a)", "2x(1s a, ^Within 0m 0s lap(0s b))"]
    :rounds_take_no_time => [
      "^for 1m(0s a)",
      "^for 1m(for 1s(0s a, 2s b between))",
      "1s a, ^within 1us(5x(0s+0s b), 0s c between)",
      "^within 1m(1x(0s a, 1s b between))",
    ]
    :round_does_not_fit => ["^within 20s(30s a)", "2x(1s a, ^within 1s(1s b, 1us c))"]
    :time_changes => ["for 5m ^+ 1m(1s a)", "2x set(within 5m^-0s per set(1s a))"]
    :change_outside_time => [
      "2x set(for 5m(1s ^+ 0s per set a))",
      "2x set(within 1s(2x(0s+1s^-1s per set a)))",
      "within 1m set(within 1s(1s a, 1s^+1s per set b between))",
    ]
    :repeat_is_further_out => [
      "2x set(2x(1s a, 1s b between ^sets))",
      "2x set(for 5s(1s a, 1s b between ^set))",
      "within 1m pass(1x(2x lap(1s a, 1s b between ^passes)))",
      "2x(1x rep(1s a, 1s b between ^round))",
      "2x set(1x(1s a, 1s b between ^sets), 1s c)",
      "1x set(within 5s(1s a, 1s b between ^sets, 1s c between))",
    ]
    :ambiguous_round => [
      "2x round(2x(1s a, 1s b ^between rounds))",
      "1x ROUNDS(1x set(for 5s(1s a, 1s b ^Between round)))",
      "2x Round(2x(2x rep(1s a @ 1+1 ^per round)))",
    ]
    :value_is_range => ["2x(1s a @ 1^-2)", "2x(1s a @ 1 + ^-2)", "1x(1s a, 1s b @ 8 ^- 12 between)"]
    :in_before_between => ["2x set(1s a, 1s b in ^between sets)", "1x(1s a, 1s IN ^Between)"]
  }
}

test "each reason is reported at its offset, line and column" {
  // Columns count characters and not bytes, and a line break counts even inside quotes.
  opening = each("", "\n\n  ", "0s é,\r\n\t0s 休憩 / ", "0s \"a\n🏃\", ")
  space = each(" ", "\n", "\r\n\t")
  for reason in Reason.all {
    for example in examples(reason) {
      spaced = opening + example.replace(" ", space)
      expect (spaced, refusal(spaced.replace("^", "")))
        == (spaced, some(error_after(spaced.cut('^').0, reason)))
    }
  }
}

test "a routine whose total is too long is refused where it becomes so" {
  expect refusal("\n 1s a, 10000000x(2d b)")
    == Error { reason: :too_long, offset: 8, line: 2, column: 8 }
}

test "the item that's blamed for a total is the first that doesn't fit" (items: List<(u8, u8)>) {
  (opening, closing) = each(("", ""), ("(", ")"), ("1s a, 2x set(", ")"), ("2x(1x(", "))"))
  var text: Text = opening, total = 0

  // A Duration holds 2^16 of these units.
  unit = 1 << 44
  for (more_rounds, length) in items {
    rounds = Int(more_rounds) + 1
    step = "{unit * length}us a"
    item = if rounds % 2 == 1 { "{rounds}x({step})" } else { "{unit * length * rounds}us a" }
    total += rounds * length
    if total > 1 << 16 {
      expect refusal("{text}{item}, 1s b{closing}") == error_after(text, :too_long)
      return
    }

    text += "{item},\n"
  }
}

test "an error prints as its line, its column and a message of its own" {
  error = Error { reason: each(Reason.all), offset: 20, line: 3, column: 7 }
  expect "{error}" == "line 3, column 7: {error.reason.message}"
  expect Reason.all.count(other => other.message == error.reason.message) == 1
}

test "an error says what's wrong and where" {
  message = {
    _ = repeats.parse("30s on,\n1s é, 15 off")
    "parsed"
  } catch error {
    "{error}"
  }

  expect message == "line 2, column 10: expected a unit: d, h, m, s, ms or us"
}
