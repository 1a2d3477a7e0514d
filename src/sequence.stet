// The folded form of a routine: a tree of repeats, which knows where each of its items starts.
part lookup

import ./errors { Reason }

pub type RoundCount = Int where it >= 1

// The round that one repeat is in. `round` goes from 1 to `rounds`.
pub data Level { round: Int, rounds: Int }

// The steps and the time in a stretch of a routine. It also marks the point where a stretch that
// begins with the routine ends.
pub data Offset { steps: Int = 0, micros: i128 = 0 }

// A step as it's written.
pub data Action { name: Text, micros: i128 }

// `between` follows every round but the last, and may be empty.
pub data Repeat { rounds: RoundCount, body: Sequence, between: Sequence }

type Item = step(Action) | repeat(Repeat)

pub type Sequence {
  items: List<Item> = [],
  // Where each item starts, and then where the last one ends.
  starts: List<Offset> = [Offset {}],
}

pub fn Sequence.new() -> Sequence { Sequence {} }

pub fn Sequence.is_empty(self) -> Bool { @items.is_empty() }

pub fn Sequence.end(self) -> Offset { @starts[@items.size] }

pub fn Sequence.add_step(edit self, take action: Action) fails Reason {
  extent = Offset { steps: 1, micros: action.micros }
  @add(:step(action), extent)
}

pub fn Sequence.add_repeat(edit self, take repeat: Repeat) fails Reason {
  bodies = repeat.body.end().repeated(repeat.rounds)
  rests = repeat.between.end().repeated(repeat.rounds - 1)
  @add(:repeat(repeat), bodies.plus(rests))
}

fn Sequence.add(edit self, take item: Item, extent: Offset) fails Reason {
  end = @end().plus(extent)
  @items.push(item)
  @starts.push(end)
}

fn Offset.plus(self, other: Offset) -> Offset fails Reason {
  Offset {
    steps: @steps.checked_add(other.steps) else fail :too_many_steps,
    micros: @micros.checked_add(other.micros) else fail :too_long,
  }
}

fn Offset.repeated(self, rounds: Int) -> Offset fails Reason {
  Offset {
    steps: @steps.checked_mul(rounds) else fail :too_many_steps,
    micros: @micros.checked_mul(rounds) else fail :too_long,
  }
}
