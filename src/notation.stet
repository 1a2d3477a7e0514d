// Parses a routine's text into its folded form.
import scan { Scanner }
import ./errors { error_at, error_here }
import ./names { read_repeat_name }
import ./nest { Heading, Nest }
import ./quantities { eat_round_count }
import ./references { eat_between }
import ./sequence { Repeat, RoundCount, Sequence, max_nesting }
import ./steps { WrittenStep, read_action }
import ./timed { TimeLimit, eat_time_limit }

type Parser {
  input: Scanner,
  // The rounds of each timed repeat that's been counted, by the byte offset at which it's written.
  counted: Map<Size, RoundCount> = Map(),
}

pub fn parse(text: Str) -> Sequence {
  nest = Nest {}
  var parser = Parser { input: scan.new(text) }, routine = nest.new_sequence()
  rests = parser.read_items(nest, edit routine) catch TooDeep(_) {
    fail error_here(parser.input, :too_deep)
  }

  // There are no rounds outside a repeat.
  refuse_rests(parser.input, rests)
  if parser.input.skip_to_token() is some(next) {
    fail error_here(parser.input, if next == ')' { :unopened_bracket } else { :expected_separator })
  }

  routine
}

// Adds items to `body`, apart from the rests between rounds that end them, which it returns.
fn Parser.read_items(edit self, nest: Nest, edit body: Sequence) -> List<WrittenStep> {
  max_depth max_nesting + 1
  proved require nest.is_around(body)
  claim @input.remaining() <= old @input.remaining()

  var rests = List<WrittenStep>()
  loop {
    match @read_item(nest, edit body) {
      some(rest) => rests.push(rest)
      // Rests go last, so no other item may follow one.
      none => refuse_rests(@input, rests)
    }

    if not (@input.eat_token(",") or @input.eat_token("/")) { return rests }
  }
}

// Adds one item to `body`, unless it's a rest between rounds, which it returns.
fn Parser.read_item(edit self, nest: Nest, edit body: Sequence) -> WrittenStep? {
  proved require nest.is_around(body)
  claim @input.remaining() <= old @input.remaining()

  next = @input.skip_to_token()
  offset = @input.offset()
  if next == '(' {
    @read_group(nest, edit body)
  } else if eat_round_count(edit @input) is some(rounds) {
    @read_counted_repeat(nest, edit body, rounds, offset)
  } else if eat_time_limit(edit @input) is some(limit) {
    @read_timed_repeat(nest, edit body, limit)
  } else {
    step = WrittenStep { action: read_action(edit @input, nest), offset }
    if eat_between(edit @input, nest) { return step }
    add_step(@input, edit body, step)
  }

  none
}

// Reads brackets with no count.
fn Parser.read_group(edit self, nest: Nest, edit body: Sequence) {
  proved require nest.is_around(body)

  rests = @read_brackets(nest, edit body)

  // These brackets have no rounds of their own for a rest to fall between.
  refuse_rests(@input, rests)
}

// Reads what follows the count of the repeat at `offset`.
fn Parser.read_counted_repeat(
  edit self,
  outer: Nest,
  edit body: Sequence,
  rounds: RoundCount,
  offset: Size,
) {
  proved require outer.is_around(body)

  given_name = read_repeat_name(edit @input)
  repeat = @read_repeat(outer, Heading { given_name, rounds, is_timed: false })
  body.add_repeat(repeat) catch reason { fail error_at(@input, offset, reason) }
}

// Reads what follows a repeat's time.
fn Parser.read_timed_repeat(edit self, outer: Nest, edit body: Sequence, limit: TimeLimit) {
  proved require outer.is_around(body)

  given_name = read_repeat_name(edit @input)
  rounds = @peek_rounds(outer, given_name, limit)
  repeat = @read_repeat(outer, Heading { given_name, rounds, is_timed: true })
  {
    if limit.needs_whole_rounds {
      body.add_repeat(repeat)
    } else {
      body.add_cut_repeat(repeat, limit.time)
    }
  } catch reason {
    fail error_at(@input, limit.offset, reason)
  }
}

// Looks ahead to find a timed repeat's rounds, and leaves the input where it was. A step is checked
// against the count as it's added, so this first reads the repeat as if it had one round. That
// reads the repeats inside it too. Their counts are kept, or each level would double the work.
fn Parser.peek_rounds(edit self, outer: Nest, given_name: Str?, limit: TimeLimit) -> RoundCount {
  if @counted.get(limit.offset) is some(rounds) { return rounds }

  start = copy @input
  (body, rests) = @read_round(outer.inside(Heading { given_name, rounds: 1, is_timed: true }))
  @input = start

  rounds = limit.count_rounds(@input, outer.repeats.size, body, rests)
  @counted[limit.offset] = rounds
  rounds
}

// Reads what follows a repeat's heading.
fn Parser.read_repeat(edit self, outer: Nest, heading: Heading) -> Repeat {
  (body, rests) = @read_round(outer.inside(heading))

  // With one round the rests never happen, so they can't be negative or too long.
  var between = body.new_between()
  if heading.rounds > 1 {
    for rest in take rests { add_step(@input, edit between, rest) }
  }

  Repeat { name: heading.name(), rounds: heading.rounds, body, between }
}

// Reads the body and the rests of the nearest repeat. The brackets are required, since it's not
// clear how much of "4x 30s on / 15s off" is repeated.
fn Parser.read_round(edit self, nest: Nest) -> (Sequence, List<WrittenStep>) {
  var body = nest.new_sequence()
  rests = @read_brackets(nest, edit body)

  // A round needs a step of its own, for the rests to fall between.
  if body.is_empty() { refuse_rests(@input, rests) }
  (body, rests)
}

// Reads items as `read_items` does, but in brackets.
fn Parser.read_brackets(edit self, nest: Nest, edit body: Sequence) -> List<WrittenStep> {
  proved require nest.is_around(body)

  if not @input.eat_token("(") { fail error_here(@input, :expected_bracket) }
  bracket_offset = @input.offset() - 1
  rests = @read_items(nest, edit body)
  if @input.skip_to_token() is none { fail error_at(@input, bracket_offset, :unclosed_bracket) }
  if not @input.eat(")") { fail error_here(@input, :expected_separator) }
  rests
}

fn add_step(input: Scanner, edit steps: Sequence, take step: WrittenStep) {
  steps.add_step(take step.action) catch reason { fail error_at(input, step.offset, reason) }
}

// Refuses the first of these rests, if there is one, as being out of place.
fn refuse_rests(input: Scanner, rests: [WrittenStep]) {
  if rests.first() is some(rest) { fail error_at(input, rest.offset, :misplaced_between) }
}
