// The folded form of a routine: a tree of repeats, which knows where each of its items starts.
part lookup, cut, written_out, origins, sequence_lemmas, overflow_lemmas, origin_lemmas, cut_lemmas

import ./errors { Reason }
import ./ramp { Bounds, Level, Ramp, Rounds, are_within, is_int }

// Parsing and lookups recurse, so this keeps them inside the stack. It only refuses needless
// brackets, since 63 levels of 2x(…) already have too many steps.
pub const max_nesting = 64

// The most that a Duration can hold.
const longest_micros = 1 << 60

pub type RoundCount = Int where it >= 1

// A step as it's written.
pub data Action { name: Text, micros: Ramp, value: Ramp? }

// `between` follows every round but the last, and may be empty.
pub data Repeat { name: Text, rounds: RoundCount, body: Sequence, between: Sequence }

// A cut is boxed so that it doesn't make every item larger.
type Item = step(Action) | repeat(Repeat) | cut(Box<Cut>)

// The steps and the time in a stretch of a routine, whichever rounds it runs in.
pub data Extent { steps: Int = 0, micros: Ramp = Ramp {} }

pub type Sequence {
  // How many rounds it runs in, for each repeat around it from the outermost in.
  pub readonly round_counts: List<Int>,
  // How many of those repeats are outside the nearest timed one. Its durations can't change with
  // them.
  pub readonly fixed_depth: Size,
  items: List<Item> = [],
  // The extent of the items before each one, and then of them all.
  starts: List<Extent> = [Extent {}],
}
  claim @starts.size == @items.size + 1
  // Its first run fits in a Duration, so a total that's too long is refused as an item is added.
  claim @starts[@items.size].micros.first <= longest_micros
  claim every item in @items { item.belongs_in(@round_counts) }
  claim @fixed_depth <= @round_counts.size
  claim every item in @items { item.is_fixed(@fixed_depth) }
  // `starts` is right, whichever rounds the sequence runs in.
  claim every around: Rounds {
    if around.levels.size == @round_counts.size { are_measured(@items, @starts, around.levels) }
  }
  // No step is negative in a round that the sequence runs in.
  claim every around: Rounds {
    if are_within(around.levels, @round_counts) {
      has_no_negative(items_written_out(@items, around.levels))
    }
  }

pub fn Sequence.new(take round_counts: List<Int>, fixed_depth: Size = 0) -> Sequence {
  require fixed_depth <= round_counts.size

  Sequence { round_counts, fixed_depth }
}

// An empty sequence for the rests that go with this body of a repeat. They follow every round but
// the last.
pub fn Sequence.new_between(self) -> Sequence {
  require @round_counts.last() is some(rounds) and rounds >= 1

  var round_counts = copy @round_counts
  round_counts[round_counts.size - 1] -= 1
  Sequence.new(round_counts, @fixed_depth)
}

pub fn Sequence.is_empty(self) -> Bool { @items.is_empty() }

pub fn Sequence.extent(self) -> read Extent {
  claim if @round_counts.is_empty() { result.measures(@written_out([]), []) }

  @starts[@items.size]
}

// The first round of the repeat at `depth` in which a step would be negative, or the largest Int if
// there's none. The sequence was built for one round of that repeat.
pub fn Sequence.first_negative_round(self, depth: Size) -> Int {
  max_depth max_nesting

  var first = Int.max_value()
  for item in @items {
    first = min(first, match item {
      :step(action) => action.micros.first_negative_round(depth, @round_counts)
      :repeat(repeat) =>
        min(repeat.body.first_negative_round(depth), repeat.between.first_negative_round(depth))
      // Its durations don't change with any repeat around it.
      :cut(_) => Int.max_value()
    })
  }

  first
}

pub fn Sequence.add_step(edit self, take action: Action) fails Reason {
  // The parser has refused this already, but where a `for` ends is proved from it.
  if action.micros.changes.first_items(@fixed_depth).any(change => change != 0) {
    fail :change_outside_time
  }

  if @bounds_of(action.micros).lowest < 0 { fail :negative_duration }
  if action.value is some(value) and not @bounds_of(value).fit_in_int() { fail :value_out_of_range }
  extent = Extent { steps: 1, micros: action.micros }
  @add(:step(action), extent)
}

pub fn Sequence.add_repeat(edit self, take repeat: Repeat) fails Reason {
  require repeat.body.round_counts == @round_counts + [repeat.rounds]
  require repeat.between.round_counts == @round_counts + [repeat.rounds - 1]
  require repeat.body.fixed_depth >= @fixed_depth and repeat.between.fixed_depth >= @fixed_depth

  extent = @extent_of(repeat)
  prove every around: Rounds {
    if are_within(around.levels, @round_counts) {
      has_no_negative(repeat.rounds_written_out(repeat.rounds, around.levels))
    }
  } by {
    rounds_have_no_negative(repeat, repeat.rounds, around.levels, @round_counts)
  }

  @add(:repeat(repeat), extent)
}

// The extent of all of a repeat's rounds, if it's to go in this sequence.
fn Sequence.extent_of(self, repeat: Repeat) -> Extent fails Reason {
  proved require repeat.is_inside(@round_counts)
  claim if succeeds { @round_counts.size < max_nesting }
  claim every around: Rounds {
    if succeeds and around.levels.size == @round_counts.size {
      result.measures(repeat.rounds_written_out(repeat.rounds, around.levels), around.levels)
    }
  }

  // The parser has refused this already, but a lookup's use of the stack is proved from it.
  if @round_counts.size >= max_nesting { fail :too_deep }

  bodies = repeat.body.extent().repeated(@round_counts.size, repeat.rounds)
  rests = repeat.between.extent().repeated(@round_counts.size, repeat.rounds - 1)
  extent = bodies.plus(rests)
  prove every around: Rounds {
    if around.levels.size == @round_counts.size {
      extent.measures(repeat.rounds_written_out(repeat.rounds, around.levels), around.levels)
    }
  } by {
    rounds_add_up(repeat, repeat.rounds, around.levels)
  }

  extent
}

fn Sequence.add(edit self, take item: Item, extent: Extent) fails Reason {
  proved require item.belongs_in(@round_counts) and item.is_fixed(@fixed_depth)
  proved require every around: Rounds {
    if around.levels.size == @round_counts.size {
      extent.measures(item.written_out(around.levels), around.levels)
    }
  }

  proved require every around: Rounds {
    if are_within(around.levels, @round_counts) { has_no_negative(item.written_out(around.levels)) }
  }

  end = @extent().plus(extent)
  if end.micros.first > longest_micros { fail :too_long }
  prove every around: Rounds {
    if around.levels.size == @round_counts.size {
      are_measured(@items + [item], @starts + [end], around.levels)
    }
  } by {
    one_more_is_measured(@items, @starts, item, end, around.levels)
  }

  @items.push(item)
  @starts.push(end)
}

// A step's numbers are below 2^64, so its bounds only overflow if it runs 2^63 times or more.
fn Sequence.bounds_of(self, ramp: Ramp) -> Bounds fails Reason {
  ramp.bounds(@round_counts) else fail :too_many_steps
}

fn Extent.plus(self, other: Extent) -> Extent fails Reason {
  Extent {
    steps: @steps.checked_add(other.steps) else fail :too_many_steps,
    micros: @micros.plus(other.micros) else fail :too_long,
  }
}

// The extent of the first `count` rounds of the repeat at `depth`, if this is that of one.
fn Extent.repeated(self, depth: Size, count: Int) -> Extent fails Reason {
  Extent {
    steps: @steps.checked_mul(count) else fail :too_many_steps,
    micros: @micros.sum(depth, count) else fail :too_long,
  }
}
