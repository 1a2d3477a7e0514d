// Where each step of a written-out routine comes from. That tells a rest between rounds from every
// other step, even one with the same name.
part of sequence

// The way down to a step as it's written. Each first number is an index in a sequence's items. It
// gives the round of each repeat that it goes into, but not the round that a rest follows. So a
// rest keeps one origin while its repeat runs, and has another when that runs again. The way stops
// at a repeat that's cut short, so the steps in one aren't told apart.
pub spec type Origin =
  | step(Int)
  | in_round(Int, Int, Origin)
  | between_rounds(Int, Origin)
  | cut(Int)

pub spec data Traced { origin: Origin, line: Line }

// The sequence written out, with each line's origin. `tracing_keeps_lines` ties it to
// `written_out`.
pub spec fn Sequence.traced(self, levels: [Level]) -> List<Traced> { items_traced(@items, levels) }

spec fn items_traced(items: [Item], levels: [Level]) -> List<Traced> {
  if items.is_empty() { return [] }
  index = items.size - 1
  items_traced(items[..index], levels) + match items[index] {
    :step(action) => [Traced { origin: :step(index), line: action.line(levels) }]
    :repeat(repeat) => repeat.rounds_traced(index, repeat.rounds, levels)
    :cut(_) => items[index].written_out(levels).map(line => Traced { origin: :cut(index), line })
  }
}

spec fn Repeat.rounds_traced(self, index: Int, round: Int, levels: [Level]) -> List<Traced> {
  if not (1 <= round <= @rounds) { return [] }
  inside = levels + [Level { name: @name, round, rounds: @rounds }]
  steps = @rounds_traced(index, round - 1, levels) + in_round(index, round, @body.traced(inside))
  if round < @rounds { steps + between_rounds(index, @between.traced(inside)) } else { steps }
}

spec fn in_round(index: Int, round: Int, steps: [Traced]) -> List<Traced> {
  steps.map(step => Traced { origin: :in_round(index, round, step.origin), line: step.line })
}

spec fn between_rounds(index: Int, steps: [Traced]) -> List<Traced> {
  steps.map(step => Traced { origin: :between_rounds(index, step.origin), line: step.line })
}

// A rest between rounds, in one run of its repeat. `around` has the rounds of the repeats outside.
pub spec type Rest { action: Action, repeat: Repeat, pub around: List<Level> }

pub spec fn Rest.name(self) -> Text { @action.name }

pub spec fn Rest.rounds(self) -> Int { @repeat.rounds }

// Follows an origin down the tree, and returns the rest between rounds that it leads to, if any.
pub spec fn Sequence.rest(self, origin: Origin, levels: [Level]) -> Rest? {
  match origin {
    :in_round(index, round, inner) => {
      some(:repeat(repeat)) = @items.get(index) else return none
      if not (1 <= round <= repeat.rounds) { return none }
      repeat.body.rest(inner, levels + [Level { name: repeat.name, round, rounds: repeat.rounds }])
    }
    :between_rounds(index, :step(rest_index)) => {
      some(:repeat(repeat)) = @items.get(index) else return none
      some(:step(action)) = repeat.between.items.get(rest_index) else return none
      Rest { action, repeat, around: levels }
    }
    else => none
  }
}

// The rest as it's written out after one of the rounds. The bounds only make `round` fit a Level.
spec fn Rest.line(self, round: Int) -> Line {
  level = Level { name: @repeat.name, round: max(1, min(round, @rounds())), rounds: @repeat.rounds }
  @action.line(@around + [level])
}

// Whether the lines that come from `origin` are this rest after each round but the last, in turn.
pub spec fn Rest.is_between_rounds(self, origin: Origin, origins: [Origin], lines: [Line]) -> Bool {
  origins.size == lines.size
    and origins.count_of(origin) == @rounds() - 1
    and every position in 0..lines.size {
      if origins[position] == origin {
        round = origins[..position].count_of(origin) + 1
        round < @rounds() and lines[position] == @line(round)
      }
    }
}
