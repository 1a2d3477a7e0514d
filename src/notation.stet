// Parses a routine's text into its folded form.
import scan { Scanner }
import ./errors { Error, error_at, error_here }
import ./names { eat_between, eat_per, read_name, read_repeat_name }
import ./quantities { Amount, eat_round_count, eat_sign, read_duration, read_value }
import ./ramp { Ramp }
import ./sequence { Action, Repeat, RoundCount, Sequence, max_nesting }

// A step, and the byte offset at which it's written.
data WrittenStep { action: Action, offset: Size }

pub fn parse(text: Str) -> Sequence {
  var input = scan.new(text), routine = Sequence.new([])
  rests = read_items(edit input, edit routine, []) catch TooDeep(_) {
    fail error_here(input, :too_deep)
  }

  refuse_rests(input, rests)
  if input.skip_to_token() is some(next) {
    fail error_here(input, if next == ')' { :unopened_bracket } else { :expected_separator })
  }

  routine
}

// Adds items to `body`, apart from the rests between rounds that end them, which it returns.
// `repeat_names` has the names of the repeats around them, outermost first.
fn read_items(edit input: Scanner, edit body: Sequence, repeat_names: [Str]) -> List<WrittenStep> {
  max_depth max_nesting + 1
  claim input.remaining() <= old input.remaining()

  var rests = List<WrittenStep>()
  loop {
    if read_item(edit input, edit body, repeat_names) is some(rest) {
      rests.push(rest)
    } else {
      refuse_rests(input, rests)
    }

    if not (input.eat_token(",") or input.eat_token("/")) { return rests }
  }
}

// Adds one item to `body`, or returns it if it's a rest between rounds.
fn read_item(edit input: Scanner, edit body: Sequence, repeat_names: [Str]) -> WrittenStep? {
  claim input.remaining() <= old input.remaining()

  next = input.skip_to_token()
  offset = input.offset()
  if next == '(' {
    rests = read_group(edit input, edit body, repeat_names)
    refuse_rests(input, rests)
  } else if eat_round_count(edit input) is some(rounds) {
    repeat = read_repeat(edit input, rounds, body.round_counts, repeat_names)
    body.add_repeat(repeat) catch reason { fail error_at(input, offset, reason) }
  } else {
    step = WrittenStep { action: read_action(edit input, repeat_names), offset }
    if eat_between(edit input, repeat_names) { return step }
    add_step(input, edit body, step)
  }

  none
}

// Reads items as `read_items` does, but in brackets.
fn read_group(edit input: Scanner, edit body: Sequence, repeat_names: [Str]) -> List<WrittenStep> {
  if not input.eat_token("(") { fail error_here(input, :expected_bracket) }
  bracket_offset = input.offset() - 1
  rests = read_items(edit input, edit body, repeat_names)
  if input.skip_to_token() is none { fail error_at(input, bracket_offset, :unclosed_bracket) }
  if not input.eat(")") { fail error_here(input, :expected_separator) }
  rests
}

// Reads what follows a count such as 3x. The brackets are required, since it's not clear how much
// of "4x 30s on / 15s off" is repeated.
fn read_repeat(
  edit input: Scanner,
  rounds: RoundCount,
  outer_counts: [Int],
  outer_names: [Str],
) -> Repeat {
  name = read_repeat_name(edit input)
  var body = Sequence.new(outer_counts + [rounds])
  rests = read_group(edit input, edit body, outer_names + [name])
  if body.is_empty() { refuse_rests(input, rests) }

  // With one round the rests never happen, so they can't be negative or too long.
  var between = Sequence.new(outer_counts + [rounds - 1])
  if rounds > 1 {
    for rest in take rests { add_step(input, edit between, rest) }
  }

  Repeat { name, rounds, body, between }
}

fn read_action(edit input: Scanner, repeat_names: [Str]) -> Action {
  micros = read_ramp(edit input, repeat_names, (edit rest) => read_duration(edit rest).micros())
  name = read_name(edit input, has_change: not micros.changes.is_empty())
  if not input.eat_token("@") { return Action { name, micros, value: none } }
  Action { name, micros, value: read_ramp(edit input, repeat_names, read_value) }
}

// Reads an amount, and how it changes each round, as in 30s+5s-10s per set. The ramp's `changes`
// are only empty if none is written, not even one of zero.
fn read_ramp(
  edit input: Scanner,
  repeat_names: [Str],
  read_amount: fn(edit Scanner) -> Amount fails Error,
) -> Ramp {
  claim input.remaining() <= old input.remaining()

  var ramp = Ramp { first: read_amount(edit input) }

  // In the ramp a change of zero looks like padding, so the repeats that have one are listed here.
  var zero_depths = List<Size>()
  while eat_sign(edit input) is some(sign) {
    sign_offset = input.offset() - 1
    if repeat_names.is_empty() { fail error_at(input, sign_offset, :change_outside_repeat) }
    amount = read_amount(edit input)
    depth = eat_per(edit input, repeat_names) else (repeat_names.size - 1)
    ramp.changes.grow_to(depth + 1, 0)
    if ramp.changes[depth] != 0 or zero_depths.has(depth) {
      fail error_at(input, sign_offset, :changes_twice)
    }

    if amount == 0 { zero_depths.push(depth) }
    ramp.changes[depth] = sign * amount
  }

  ramp
}

fn add_step(input: Scanner, edit steps: Sequence, take step: WrittenStep) {
  steps.add_step(take step.action) catch reason { fail error_at(input, step.offset, reason) }
}

fn refuse_rests(input: Scanner, rests: [WrittenStep]) {
  if rests.first() is some(rest) { fail error_at(input, rest.offset, :misplaced_between) }
}
