// Runs the largest kinds of text through a built program. Each takes well under a second, so work
// that grew with the square of a text's size, or with a repeat's rounds, would run out of time
// here.
import repeats { Error }

const million = 1_000_000

fn check(is_right: Bool, what: Str) {
  if not is_right { panic("wrong answer for {what}") }
}

fn refusal(text: Str) -> Error? {
  _ = repeats.parse(text) catch error { return error }
  none
}

fn check_many_steps() {
  text = "1s on,\n".repeat(million)
  routine = repeats.parse(text + "1s off")
  for position in 0..million {
    check(routine.at(position * 1s)?.step.position == position, "a million steps")
  }

  error = Error { reason: :expected_unit, offset: text.size + 2, line: million + 1, column: 3 }
  check(refusal(text + "1 off") == error, "an error on the last line")

  rests = repeats.parse("3x(1s on{", 1s rest between".repeat(million / 4)})")
  check(rests.step_count == 3 + million / 2, "many rests")
}

fn check_long_tokens() {
  zeros = "0".repeat(million)
  name = "{"a-".repeat(million)}a{" b".repeat(million)}"
  routine = repeats.parse("{zeros}2x({zeros}1.5{zeros}s{" ".repeat(million)}{name} @ {zeros}7)")
  check(
    routine.step(1) is some(step) and step.name == name and step.start == 1.5s and step.value == 7,
    "long numbers and names",
  )

  long_word = "2x(1s+1s {"a-".repeat(million)}"
  for keyword in ["per", "between"] {
    check(
      refusal("{long_word}{keyword})")?.offset == long_word.size,
      "a keyword that ends a long word",
    )
  }
}

fn check_deep_nesting() {
  routine = repeats.parse("{"2x(".repeat(62)}{"1x(".repeat(2)}0s a @ 5+1{")".repeat(64)}")
  check(routine.step_count == 1 << 62, "the steps of 64 levels")
  check(routine.step(routine.step_count - 1)?.levels.size == 64, "a lookup at 64 levels")
  for opening in ["(", "1x("] {
    check(refusal(opening.repeat(million))?.reason == :too_deep, "a million brackets")
  }
}

fn main() {
  check_many_steps()
  check_long_tokens()
  check_deep_nesting()
}
