// The ways in which a routine can be refused.
import scan { Scanner }

pub table Reason        | message: Str {
  expected_duration     | "expected a duration, such as 30s"
  expected_digit        | "expected a digit"
  expected_unit         | "expected a unit: d, h, m, s, ms or us"
  units_out_of_order    | "a duration's units go from largest to smallest, as in 1m30s"
  too_precise           | "a duration has to be a whole number of microseconds"
  expected_name         | "expected the step's name"
  unclosed_quote        | "this quote is never closed"
  expected_separator    | "expected , or / (a name with digits or punctuation needs quotes)"
  expected_bracket      | "expected ( and then the steps to repeat"
  unclosed_bracket      | "this bracket is never closed"
  unopened_bracket      | "this bracket closes nothing"
  too_deep              | "brackets are nested more than 64 deep"
  no_rounds             | "a repeat needs at least one round"
  words_after_between   | `write "between" alone or with one word, the name of a repeat that this step is in (s or es may be added), or quote the step's name`
  misplaced_between     | "a step between rounds goes directly in a repeat, after its other steps"
  change_outside_repeat | "only a step in a repeat can change each round"
  unknown_repeat        | "expected the name of a repeat that this step is in"
  changes_twice         | "this already has a change for that repeat"
  negative_duration     | "this step's duration falls below zero"
  expected_value        | "expected a whole number"
  value_out_of_range    | "this value goes beyond what an Int can hold"
  too_many_steps        | "more steps than an Int can count"
  too_long              | "longer than a Duration can hold, which is about 36,000 years"
  per_in_name           | `write "per" before the name, as in 30s+5s per set on, or quote the name`
  round_is_further_out  | `this repeat isn't the round: write just "between", or move the rest out`
  joined_between        | `write "between" on its own, as in 10s rest between, or quote the name`
  no_time               | "a timed repeat needs a time of more than zero"
  rounds_take_no_time   | "these rounds never take any time, so the time would never be up"
  round_does_not_fit    | "the first round takes longer than this time"
  time_changes          | "a repeat's time can't change"
  change_outside_time   | "a duration in a timed repeat can't change with a repeat outside that one"
  repeat_is_further_out | "move this rest out to the end of the repeat that it names"
  ambiguous_round       | "a repeat with no name is a round too: name the inner one, as in 3x round(4x rep(…)), and use the name that you mean"
  value_is_range        | `there are no ranges: write one number, or give a real fall a "per", as in @ 20-30 per round`
  in_before_between     | `leave out "in", as in 10s rest between, or quote the name, as in 4s "breathe in" between`
}

// Why a text was refused, and where. `offset` counts bytes from 0, and `line` and `column` count
// from 1.
pub data Error { reason: Reason, offset: Size, line: Int, column: Int }

Error is Shown {
  fn text(self) -> Text { "line {@line}, column {@column}: {@reason.message}" }
}

pub fn error_at(input: Scanner, offset: Size, reason: Reason) -> Error {
  position = scan.position(input.text, offset)
  Error { reason, offset, line: position.line, column: position.column }
}

pub fn error_here(input: Scanner, reason: Reason) -> Error {
  error_at(input, input.offset(), reason)
}
