// The inductions behind the claim that a rest occurs one time fewer than the rounds.
part of sequence

spec fn lines_of(steps: [Traced]) -> List<Line> { steps.map(step => step.line) }

spec fn lines_from(steps: [Traced], origin: Origin) -> List<Line> {
  steps.flat_map(step => if step.origin == origin { [step.line] } else { [] })
}

// The rest after each of the first `count` rounds.
spec fn Rest.lines(self, count: Int) -> List<Line> {
  claim result.size == max(count, 0)
  claim every done, line in result { line == @line(done + 1) }

  if count <= 0 { [] } else { @lines(count - 1) + [@line(count)] }
}

pub proof fn tracing_keeps_lines(sequence: Sequence, levels: [Level]) {
  claim sequence.traced(levels).map(step => step.line) == sequence.written_out(levels)

  items_keep_lines(sequence.items, levels)
}

proof fn items_keep_lines(items: [Item], levels: [Level]) {
  claim lines_of(items_traced(items, levels)) == items_written_out(items, levels)

  if items.size > 0 {
    index = items.size - 1
    items_keep_lines(items[..index], levels)
    if items[index] is :repeat(repeat) { rounds_keep_lines(repeat, index, repeat.rounds, levels) }
  }
}

proof fn rounds_keep_lines(repeat: Repeat, index: Int, round: Int, levels: [Level]) {
  require 0 <= round <= repeat.rounds
  claim lines_of(repeat.rounds_traced(index, round, levels))
    == repeat.rounds_written_out(round, levels)

  if round > 0 {
    inside = levels + [Level { name: repeat.name, round, rounds: repeat.rounds }]
    rounds_keep_lines(repeat, index, round - 1, levels)
    items_keep_lines(repeat.body.items, inside)
    items_keep_lines(repeat.between.items, inside)
  }
}

proof fn wrapping_keeps_origins_apart(index: Int, round: Int, steps: [Traced], origin: Origin) {
  claim lines_from(in_round(index, round, steps), origin)
    == if origin is :in_round(at, during, inner) and at == index and during == round {
      lines_from(steps, inner)
    } else {
      []
    }

  claim lines_from(between_rounds(index, steps), origin)
    == if origin is :between_rounds(at, inner) and at == index {
      lines_from(steps, inner)
    } else {
      []
    }

  if steps.size > 0 {
    wrapping_keeps_origins_apart(index, round, steps[..steps.size - 1], origin)
  }
}

spec fn Origin.index(self) -> Int {
  match self {
    :step(index) => index
    :in_round(index, _, _) => index
    :between_rounds(index, _) => index
    :cut(index) => index
  }
}

// A repeat has no line with the origin of another item.
proof fn other_repeat_has_none(
  repeat: Repeat,
  index: Int,
  round: Int,
  levels: [Level],
  origin: Origin,
) {
  require 0 <= round <= repeat.rounds and origin.index() != index
  claim lines_from(repeat.rounds_traced(index, round, levels), origin).is_empty()

  if round > 0 {
    other_repeat_has_none(repeat, index, round - 1, levels, origin)
  }
}

// What one round, with its rest, adds to the lines from an origin.
proof fn one_more_round(repeat: Repeat, index: Int, round: Int, levels: [Level], origin: Origin) {
  require 1 <= round <= repeat.rounds

  spec inside = levels + [Level { name: repeat.name, round, rounds: repeat.rounds }]
  claim lines_from(repeat.rounds_traced(index, round, levels), origin)
    == lines_from(repeat.rounds_traced(index, round - 1, levels), origin) + match origin {
      :in_round(at, during, inner) if at == index and during == round =>
        lines_from(repeat.body.traced(inside), inner)
      :between_rounds(at, inner) if at == index and round < repeat.rounds =>
        lines_from(repeat.between.traced(inside), inner)
      else => []
    }

  wrapping_keeps_origins_apart(index, round, repeat.body.traced(inside), origin)
  wrapping_keeps_origins_apart(index, round, repeat.between.traced(inside), origin)
}

// All of the lines from an origin are in the item that it names.
proof fn only_its_item(sequence: Sequence, count: Int, levels: [Level], origin: Origin) {
  spec index = origin.index()

  require 0 <= count <= sequence.items.size and 0 <= index < sequence.items.size

  claim lines_from(items_traced(sequence.items[..count], levels), origin)
    == if count <= index {
      []
    } else {
      match sequence.items[index] {
        :step(action) => if origin is :step(_) { [action.line(levels)] } else { [] }
        :repeat(repeat) => lines_from(repeat.rounds_traced(index, repeat.rounds, levels), origin)
        :cut(_) => if origin is :cut(_) { sequence.items[index].written_out(levels) } else { [] }
      }
    }

  if count > 0 {
    only_its_item(sequence, count - 1, levels, origin)
    if count - 1 != index and sequence.items[count - 1] is :repeat(repeat) {
      other_repeat_has_none(repeat, count - 1, repeat.rounds, levels, origin)
    }
  }
}

// And they're in the round that it names.
proof fn only_its_round(
  repeat: Repeat,
  index: Int,
  count: Int,
  levels: [Level],
  round: Int,
  inner: Origin,
) {
  require 0 <= count <= repeat.rounds and 1 <= round <= repeat.rounds

  spec inside = levels + [Level { name: repeat.name, round, rounds: repeat.rounds }]
  claim lines_from(repeat.rounds_traced(index, count, levels), :in_round(index, round, inner))
    == if count < round { [] } else { lines_from(repeat.body.traced(inside), inner) }

  if count > 0 {
    only_its_round(repeat, index, count - 1, levels, round, inner)
    one_more_round(repeat, index, count, levels, :in_round(index, round, inner))
  }
}

proof fn rests_so_far(index: Int, count: Int, rest_index: Int, rest: Rest) {
  spec repeat = rest.repeat

  require 0 <= count <= repeat.rounds
  require repeat.between.items.get(rest_index) is some(:step(action))
    and identical(action, rest.action)

  spec origin = Origin.between_rounds(index, :step(rest_index))
  claim lines_from(repeat.rounds_traced(index, count, rest.around), origin)
    == rest.lines(min(count, repeat.rounds - 1))

  if count > 0 {
    inside = rest.around + [Level { name: repeat.name, round: count, rounds: repeat.rounds }]
    rests_so_far(index, count - 1, rest_index, rest)
    one_more_round(repeat, index, count, rest.around, origin)
    only_its_item(repeat.between, repeat.between.items.size, inside, :step(rest_index))
  }
}

proof fn lines_from_rest(sequence: Sequence, origin: Origin, levels: [Level]) {
  claim if sequence.rest(origin, levels) is some(rest) {
    lines_from(sequence.traced(levels), origin) == rest.lines(rest.rounds() - 1)
  }

  if sequence.rest(origin, levels) is some(rest)
      and sequence.items.get(origin.index()) is some(:repeat(repeat)) {
    only_its_item(sequence, sequence.items.size, levels, origin)
    if origin is :in_round(index, round, inner) {
      only_its_round(repeat, index, repeat.rounds, levels, round, inner)
      lines_from_rest(
        repeat.body,
        inner,
        levels + [Level { name: repeat.name, round, rounds: repeat.rounds }],
      )
    } else if origin is :between_rounds(index, :step(rest_index)) {
      rests_so_far(index, repeat.rounds, rest_index, rest)
    }
  }
}

proof fn lines_from_are_in_order(steps: [Traced], origin: Origin) {
  spec origins = steps.map(step => step.origin)
  claim lines_from(steps, origin).size == origins.count_of(origin)
  claim every position, step in steps {
    if step.origin == origin {
      lines_from(steps, origin).get(origins[..position].count_of(origin)) == step.line
    }
  }

  if steps.size > 0 { lines_from_are_in_order(steps[..steps.size - 1], origin) }
}

pub proof fn rest_is_between_rounds(routine: Sequence, origin: Origin) {
  claim if routine.rest(origin, []) is some(rest) {
    rest.is_between_rounds(
      origin,
      routine.traced([]).map(step => step.origin),
      routine.written_out([]),
    )
  }

  tracing_keeps_lines(routine, [])
  lines_from_rest(routine, origin, [])
  lines_from_are_in_order(routine.traced([]), origin)
}
