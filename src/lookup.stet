// Finds a step by going down the tree, with a binary search for each item and each round.
part of sequence

// What a lookup asks for.
pub type Target = position(Int) | micros(Int)

// A point in a routine, as the steps and the time that come before it.
pub data Offset { steps: Int = 0, micros: i128 = 0 }

pub data Found { name: Text, micros: i128, value: i128?, levels: List<Level>, start: Offset }

fn Target.has_reached(self, offset: Offset) -> Bool {
  match self {
    :position(position) => offset.steps <= position
    :micros(micros) => offset.micros <= micros
  }
}

// Returns the step whose start the target has reached, and whose end it hasn't.
pub fn Sequence.find(self, target: Target) -> Found? {
  if not target.has_reached(Offset {}) or target.has_reached(Offset {}.past(@extent(), [])) {
    return none
  }

  find_in_sequence(self, target, Offset {}, [])
}

// The target has to be inside the sequence, which begins at `start` in the rounds of `levels`.
fn find_in_sequence(
  sequence: Sequence,
  target: Target,
  start: Offset,
  take levels: List<Level>,
) -> Found {
  index = last_reached(
    sequence.items.size,
    i => target.has_reached(start.past(sequence.starts[i], levels)),
  )
  item_start = start.past(sequence.starts[index], levels)
  match sequence.items[index] {
    :step(action) => Found {
      name: action.name,
      micros: action.micros.at(levels),
      value: action.value?.at(levels),
      levels,
      start: item_start,
    }
    :repeat(repeat) => find_in_repeat(repeat, target, item_start, levels)
  }
}

fn find_in_repeat(
  repeat: Repeat,
  target: Target,
  start: Offset,
  take levels: List<Level>,
) -> Found {
  done = last_reached(
    repeat.rounds,
    count => target.has_reached(start.past_rounds(repeat, count, levels)),
  )
  round_start = start.past_rounds(repeat, done, levels)
  levels.push(Level { name: repeat.name, round: done + 1, rounds: repeat.rounds })
  body_end = round_start.past(repeat.body.extent(), levels)
  if target.has_reached(body_end) {
    find_in_sequence(repeat.between, target, body_end, levels)
  } else {
    find_in_sequence(repeat.body, target, round_start, levels)
  }
}

fn Offset.past(self, extent: Extent, levels: [Level]) -> Offset {
  Offset { steps: @steps + extent.steps, micros: @micros + extent.micros.at(levels) }
}

// Moves past a repeat's first `count` rounds, and the rest after each of them.
fn Offset.past_rounds(self, repeat: Repeat, count: Int, levels: [Level]) -> Offset {
  body = repeat.body.extent()
  between = repeat.between.extent()
  Offset {
    steps: @steps + body.steps * count + between.steps * count,
    micros: @micros + body.micros.sum_at(levels, count) + between.micros.sum_at(levels, count),
  }
}

// Returns the last number in `0..count` that's reached, given that 0 is and `count` isn't.
fn last_reached(count: Int, is_reached: fn(Int) -> Bool) -> Int {
  var low = 0, high = count
  while high - low > 1 {
    middle = low + (high - low) / 2
    if is_reached(middle) { low = middle } else { high = middle }
  }

  low
}
