// Parses a routine's text into its folded form.
import scan { Scanner }
import ./errors { error_at, error_here }
import ./names { read_name }
import ./quantities { read_duration }
import ./sequence { Action, Sequence }

pub fn parse(text: Str) -> Sequence {
  var input = scan.new(text), routine = Sequence.new()
  read_items(edit input, edit routine)
  if input.skip_to_token() is not none { fail error_here(input, :expected_separator) }
  routine
}

fn read_items(edit input: Scanner, edit body: Sequence) {
  read_step(edit input, edit body)
  while input.eat_token(",") or input.eat_token("/") { read_step(edit input, edit body) }
}

fn read_step(edit input: Scanner, edit body: Sequence) {
  _ = input.skip_to_token()
  start = input.offset()
  micros = read_duration(edit input).micros()
  name = read_name(edit input)
  body.add_step(Action { name, micros }) catch reason { fail error_at(input, start, reason) }
}
