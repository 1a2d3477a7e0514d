// Parses a routine's text into its folded form.
import scan { Scanner }
import ./errors { error_at, error_here }
import ./names { read_name }
import ./quantities { eat_round_count, read_duration }
import ./sequence { Action, Repeat, RoundCount, Sequence }

// Parsing and lookups recurse, so this keeps them inside the stack. It only refuses needless
// brackets, since 63 levels of 2x(…) already have too many steps.
const max_nesting = 64

pub fn parse(text: Str) -> Sequence {
  var input = scan.new(text), routine = Sequence.new()
  read_items(edit input, edit routine) catch TooDeep(_) { fail error_here(input, :too_deep) }
  if input.skip_to_token() is some(next) {
    fail error_here(input, if next == ')' { :unopened_bracket } else { :expected_separator })
  }

  routine
}

fn read_items(edit input: Scanner, edit body: Sequence) {
  max_depth max_nesting + 1

  loop {
    _ = input.skip_to_token()
    start = input.offset()
    if input.peek_byte() == '(' {
      read_group(edit input, edit body)
    } else if eat_round_count(edit input) is some(rounds) {
      repeat = read_repeat(edit input, rounds)
      body.add_repeat(repeat) catch reason { fail error_at(input, start, reason) }
    } else {
      read_step(edit input, edit body)
    }

    if not (input.eat_token(",") or input.eat_token("/")) { return }
  }
}

// Reads some items in brackets.
fn read_group(edit input: Scanner, edit body: Sequence) {
  if not input.eat_token("(") { fail error_here(input, :expected_bracket) }
  bracket_offset = input.offset() - 1
  read_items(edit input, edit body)
  if input.skip_to_token() is none { fail error_at(input, bracket_offset, :unclosed_bracket) }
  if not input.eat(")") { fail error_here(input, :expected_separator) }
}

// Reads what follows a count such as 3x. The brackets are required, since it's not clear how much
// of "4x 30s on / 15s off" is repeated.
fn read_repeat(edit input: Scanner, rounds: RoundCount) -> Repeat {
  var body = Sequence.new()
  read_group(edit input, edit body)
  Repeat { rounds, body }
}

fn read_step(edit input: Scanner, edit body: Sequence) {
  start = input.offset()
  micros = read_duration(edit input).micros()
  name = read_name(edit input)
  body.add_step(Action { name, micros }) catch reason { fail error_at(input, start, reason) }
}
