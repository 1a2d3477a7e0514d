// What the tests ask of a text. These only use the public calls.
import repeats { Error, Reason, Step, parse }

pub fn totals(text: Str) -> (Int, Duration) {
  routine = parse(text)
  (routine.step_count, routine.duration)
}

// Every step of a routine, in order.
pub fn steps(text: Str) -> List<Step> {
  routine = parse(text)

  // No test lists more than this, but `--thorough` tries damaged texts, which may have billions.
  expect routine.step_count <= 1000
  List.filled_by(routine.step_count, position => {
    routine.step(position) else panic("a position in range has a step")
  })
}

// Such as "30s on, 15s off".
pub fn listing(text: Str) -> Text {
  steps(text).map(step => "{step.duration} {step.name}").join(", ")
}

pub fn values(text: Str) -> List<Int?> { steps(text).map(step => step.value) }

pub fn refusal(text: Str) -> Error? {
  _ = parse(text) catch error { return error }
  none
}

// The error that points just past `before`. It counts lines and characters one at a time.
pub fn error_after(before: Str, reason: Reason) -> Error {
  var line = 1, column = 1
  for character in before.chars {
    if character == '\n' { line += 1 }
    column = if character == '\n' { 1 } else { column + 1 }
  }

  Error { reason, offset: before.size, line, column }
}
