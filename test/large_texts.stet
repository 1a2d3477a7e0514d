// Runs the largest kinds of text through a built program. Each takes about a second at most, so
// work that grew with the square of a text's size, or with a repeat's rounds, would run out of time
// here.
import repeats { Error }

const million = 1_000_000

fn check(is_right: Bool, what: Str) {
  if not is_right { panic("wrong answer for {what}") }
}

fn refusal(text: Str) -> Error? {
  _ = repeats.parse(text) catch error { return error }
  none
}

fn check_many_steps() {
  text = "1s on,\n".repeat(million)
  routine = repeats.parse(text + "1s off")
  for position in 0..million {
    check(routine.at(position * 1s)?.step.position == position, "a million steps")
  }

  error = Error { reason: :expected_unit, offset: text.size + 2, line: million + 1, column: 3 }
  check(refusal(text + "1 off") == error, "an error on the last line")

  rests = repeats.parse("3x(1s on{", 1s rest between".repeat(million / 4)})")
  check(rests.step_count == 3 + million / 2, "many rests")
}

fn check_long_tokens() {
  zeros = "0".repeat(million)
  name = "{"a-".repeat(million)}a{" b".repeat(million)}"
  routine = repeats.parse("{zeros}2x({zeros}1.5{zeros}s{" ".repeat(million)}{name} @ {zeros}7)")
  check(
    routine.step(1) is some(step) and step.name == name and step.start == 1.5s and step.value == 7,
    "long numbers and names",
  )

  long_word = "2x(1s+1s {"a-".repeat(million)}"
  for keyword in ["per", "between"] {
    check(
      refusal("{long_word}{keyword})")?.offset == long_word.size,
      "a keyword that ends a long word",
    )
  }
}

fn check_deep_nesting() {
  routine = repeats.parse("{"2x(".repeat(62)}{"1x(".repeat(2)}0s a @ 5+1{")".repeat(64)}")
  check(routine.step_count == 1 << 62, "the steps of 64 levels")
  check(routine.step(routine.step_count - 1)?.levels.size == 64, "a lookup at 64 levels")
  for opening in ["(", "1x("] {
    check(refusal(opening.repeat(million))?.reason == :too_deep, "a million brackets")
  }
}

fn check_timed_repeats() {
  many = repeats.parse("for 1000d(3us on, 4us off),\n".repeat(10_000) + "1s off")
  check(many.step_count == 10_000 * 24_685_714_285_715 + 1, "many timed repeats")

  // The time is up among the rests after round 2.
  rests = repeats.parse("for {million * 3 / 8}s(1s on{", 1s rest between".repeat(million / 4)})")
  check(rests.step_count == 2 + million / 4, "many rests in a timed repeat")

  // Each level has two rounds, and cuts short the second one of the level inside it.
  openings = List.filled_by(64, depth => "for {200 - depth}s(").join("")
  deep = repeats.parse("{openings}{"1ms on, ".repeat(10_000)}0s off{")".repeat(64)}")
  check(
    deep.duration == 200s
      and deep.at(200s - 1us) is some(now)
      and now.step.levels.size == 64
      and now.step.levels[0].round == 2,
    "many steps in 64 timed repeats",
  )

  check(refusal("for 1s(".repeat(million))?.reason == :too_deep, "a million timed brackets")
}

fn check_named_rests() {
  rests = ", 1s rest between sets".repeat(million / 4)
  deep = repeats.parse("{"1x lap(".repeat(63)}3x set(1s on{rests}{")".repeat(64)}")
  check(deep.step_count == 3 + million / 2, "many rests that name their repeat, 64 levels in")
  check(
    refusal("3x set({"1x lap(".repeat(63)}1s on{rests}{")".repeat(64)}")?.reason
      == :repeat_is_further_out,
    "many rests that name a repeat 64 levels out",
  )

  name = "a".repeat(million)
  long = repeats.parse("3x {name}(1s on, 1s rest between {name}es)")
  check(long.step_count == 5, "a rest that names a repeat by a long word")
}

fn main() {
  check_many_steps()
  check_long_tokens()
  check_deep_nesting()
  check_timed_repeats()
  check_named_rests()
}
