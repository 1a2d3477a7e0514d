// Finds a step by going down the tree, with a binary search for each item and each round.
part of sequence

// What a lookup asks for.
pub type Target = position(Int) | micros(Int)

pub data Found { name: Text, micros: i128, levels: List<Level>, start: Offset }

fn Target.has_reached(self, offset: Offset) -> Bool {
  match self {
    :position(position) => offset.steps <= position
    :micros(micros) => offset.micros <= micros
  }
}

// Returns the step whose start the target has reached, and whose end it hasn't.
pub fn Sequence.find(self, target: Target) -> Found? {
  if not target.has_reached(Offset {}) or target.has_reached(@end()) { return none }
  find_in_sequence(self, target, Offset {}, [])
}

// The target has to be inside the sequence, which begins at `start` in the rounds of `levels`.
fn find_in_sequence(
  sequence: Sequence,
  target: Target,
  start: Offset,
  take levels: List<Level>,
) -> Found {
  index = last_reached(sequence.items.size, i => target.has_reached(sequence.start_of(i, start)))
  item_start = sequence.start_of(index, start)
  match sequence.items[index] {
    :step(action) => Found { name: action.name, micros: action.micros, levels, start: item_start }
    :repeat(repeat) => find_in_repeat(repeat, target, item_start, levels)
  }
}

fn find_in_repeat(
  repeat: Repeat,
  target: Target,
  start: Offset,
  take levels: List<Level>,
) -> Found {
  done = last_reached(repeat.rounds, count => target.has_reached(repeat.after_rounds(count, start)))
  round_start = repeat.after_rounds(done, start)
  levels.push(Level { round: done + 1, rounds: repeat.rounds })
  body_end = round_start.then(repeat.body.end())
  if target.has_reached(body_end) {
    find_in_sequence(repeat.between, target, body_end, levels)
  } else {
    find_in_sequence(repeat.body, target, round_start, levels)
  }
}

// Where an item starts, if the sequence begins at `start`.
fn Sequence.start_of(self, index: Int, start: Offset) -> Offset { start.then(@starts[index]) }

// Where the round after the first `count` starts, if the repeat begins at `start`.
fn Repeat.after_rounds(self, count: Int, start: Offset) -> Offset {
  round = @body.end().then(@between.end())
  start.then(Offset { steps: round.steps * count, micros: round.micros * count })
}

fn Offset.then(self, next: Offset) -> Offset {
  Offset { steps: @steps + next.steps, micros: @micros + next.micros }
}

// Returns the last number in `0..count` that's reached, given that 0 is and `count` isn't.
fn last_reached(count: Int, is_reached: fn(Int) -> Bool) -> Int {
  var low = 0, high = count
  while high - low > 1 {
    middle = low + (high - low) / 2
    if is_reached(middle) { low = middle } else { high = middle }
  }

  low
}
