// Finds a step by going down the tree, with a binary search for each item and each round.
part of sequence

// What a lookup asks for.
pub type Target = position(Int) | micros(Int)

// A point in a routine, as the steps and the time that come before it.
pub data Offset { steps: Int = 0, micros: i128 = 0 }

pub data Found {
  name: Text,
  micros: i128,
  value: i128?,
  levels: List<Level>,
  start: Offset,
  // For a rest between rounds, how many of its round's rests come before it.
  earlier_rests: Int? = none,
}

fn Target.has_reached(self, offset: Offset) -> Bool {
  match self {
    :position(position) => offset.steps <= position
    :micros(micros) => offset.micros <= micros
  }
}

// Returns the step whose start the target has reached, and whose end it hasn't.
pub fn Sequence.find(self, target: Target) -> Found? {
  require @round_counts.is_empty()
  proved require is_int(@written_out([]).size) and is_int(total_micros(@written_out([])))
  claim never panics except ["deep recursion"]
  claim if result is some(found) and found.value is some(value) { is_int(value) }
  claim (result is not none) == target.is_in(@written_out([]), Offset {})
  claim if result is some(found) {
    found.answers(target) and found.is_in(@written_out([]), Offset {})
  }

  if not target.has_reached(Offset {}) or target.has_reached(Offset {}.past(@extent(), [])) {
    return none
  }

  find_in_sequence(self, target, Offset {}, [])
}

// Searches a sequence that begins at `start`, in the rounds that `levels` gives.
fn find_in_sequence(
  sequence: Sequence,
  target: Target,
  start: Offset,
  take levels: List<Level>,
) -> Found {
  require levels.size <= max_nesting
  decreases 3 * (max_nesting - levels.size) + 2
  spec lines = sequence.written_out(old levels)
  proved require sequence.can_search(levels, start) and target.is_in(lines, start)
  claim never panics except ["deep recursion"]
  claim result.answers(target) and result.is_in(lines, start)
  claim if result.value is some(value) { is_int(value) }
  claim result.has_rests_after(start)

  index = sequence.items_before(target, start, levels)
  proof start_fits(sequence, index, levels)
  proof item_fits(sequence, index, levels)
  item_start = start.past(sequence.starts[index], levels)
  proof items_split(sequence.items, index, levels)
  proof found_in_part(
    lines,
    items_written_out(sequence.items[..index], levels),
    sequence.items[index].written_out(levels),
    start,
    item_start,
  )
  match sequence.items[index] {
    :step(action) => Found {
      name: action.name,
      micros: action.micros.at(levels),
      value: action.value?.at(levels),
      levels,
      start: item_start,
    }
    :repeat(repeat) => find_in_repeat(repeat, target, item_start, levels)
    :cut(cut) => find_in_cut(cut.value, target, item_start, levels)
  }
}

fn find_in_repeat(
  repeat: Repeat,
  target: Target,
  start: Offset,
  take levels: List<Level>,
) -> Found {
  require levels.size < max_nesting
  decreases 3 * (max_nesting - levels.size)
  spec lines = repeat.rounds_written_out(repeat.rounds, old levels)
  proved require repeat.can_search(levels, start) and target.is_in(lines, start)
  claim never panics except ["deep recursion"]
  claim result.answers(target) and result.is_in(lines, start)
  claim if result.value is some(value) { is_int(value) }
  claim result.has_rests_after(start)

  done = repeat.rounds_before(target, start, levels)
  proof round_is_shorter(repeat, done + 1, levels, repeat.body.round_counts[..levels.size])
  round_start = if done == 0 { start } else { start.past_rounds(repeat, done, levels) }
  spec earlier = repeat.rounds_written_out(done, levels)
  proof rounds_only_append(repeat, done + 1, repeat.rounds, levels)
  levels.push(Level { name: repeat.name, round: done + 1, rounds: repeat.rounds })
  proof start_fits(repeat.body, repeat.body.items.size, levels)
  body_end = round_start.past(repeat.body.extent(), levels)
  spec body = repeat.body.written_out(levels)
  proof start_is_right(repeat.body, repeat.body.items.size, Rounds { levels })
  if target.has_reached(body_end) {
    proof found_in_part(lines, earlier + body, repeat.between.written_out(levels), start, body_end)
    var rest = find_in_sequence(repeat.between, target, body_end, levels)
    rest.earlier_rests = rest.start.steps - body_end.steps
    rest
  } else {
    proof found_in_part(lines, earlier, body, start, round_start)
    find_in_sequence(repeat.body, target, round_start, levels)
  }
}

// Counts the items that have ended by the target.
fn Sequence.items_before(self, target: Target, start: Offset, levels: [Level]) -> Int {
  proved require @can_search(levels, start) and target.is_in(@written_out(levels), start)
  claim never panics
  claim 0 <= result < @items.size
  claim target.is_past(items_written_out(@items[..result], levels), start)
  claim not target.is_past(items_written_out(@items[..result + 1], levels), start)

  var low = 0, high = @items.size
  while high - low > 1 {
    // The target is after the first `low` items, and inside the first `high`.
    invariant target.is_past(items_written_out(@items[..low], levels), start)
    invariant not target.is_past(items_written_out(@items[..high], levels), start)

    middle = low + (high - low) / 2
    proof start_fits(self, middle, levels)
    if target.has_reached(start.past(@starts[middle], levels)) {
      low = middle
    } else {
      high = middle
    }
  }

  low
}

// Counts the rounds that have ended by the target.
fn Repeat.rounds_before(self, target: Target, start: Offset, levels: [Level]) -> Int {
  proved require @can_search(levels, start)
    and target.is_in(@rounds_written_out(@rounds, levels), start)
  claim never panics
  claim 0 <= result < @rounds
  claim target.is_past(@rounds_written_out(result, levels), start)
  claim not target.is_past(@rounds_written_out(result + 1, levels), start)

  var low = 0, high: Int = @rounds
  while high - low > 1 {
    invariant 0 <= low < high <= @rounds

    // The target is after the first `low` rounds, and inside the first `high`.
    invariant target.is_past(@rounds_written_out(low, levels), start)
    invariant not target.is_past(@rounds_written_out(high, levels), start)

    middle = low + (high - low) / 2
    if target.has_reached(start.past_rounds(self, middle, levels)) {
      low = middle
    } else {
      high = middle
    }
  }

  low
}

fn Offset.past(self, extent: Extent, levels: [Level]) -> Offset {
  proved require is_int(@steps + extent.steps) and is_int(@micros)
  proved require extent.micros.fits_on_the_way_to(levels)
  claim never panics

  Offset { steps: @steps + extent.steps, micros: @micros + extent.micros.at(levels) }
}

// Moves past a repeat's first `count` rounds, and the rest after each of them.
fn Offset.past_rounds(self, repeat: Repeat, count: Int, levels: [Level]) -> Offset {
  proved require repeat.can_search(levels, self) and 1 <= count < repeat.rounds
  claim never panics
  claim result.is_after(self, repeat.rounds_written_out(count, levels))

  proof rounds_add_up(repeat, count, levels)
  proof rounds_only_append(repeat, count, repeat.rounds, levels)
  proof sum_fits(repeat.body, count, levels)
  proof sum_fits(repeat.between, count, levels)
  body = repeat.body.extent()
  between = repeat.between.extent()
  Offset {
    steps: @steps + body.steps * count + between.steps * count,
    micros: @micros + body.micros.sum_at(levels, count) + between.micros.sum_at(levels, count),
  }
}

// The claims above are written in these terms.

// Whether this is where some lines end, if they begin at `start`.
spec fn Offset.is_after(self, start: Offset, lines: [Line]) -> Bool {
  @steps == start.steps + lines.size and @micros == start.micros + total_micros(lines)
}

// Whether the target falls among these lines, if they begin at `start`.
pub spec fn Target.is_in(self, lines: [Line], start: Offset) -> Bool {
  @is_past([], start) and not @is_past(lines, start)
}

spec fn Target.is_past(self, lines: [Line], start: Offset) -> Bool {
  match self {
    :position(position) => position >= start.steps + lines.size
    :micros(micros) => micros >= start.micros + total_micros(lines)
  }
}

pub spec fn Found.answers(self, target: Target) -> Bool {
  match target {
    :position(position) => position == @start.steps
    :micros(micros) => @start.micros <= micros < @start.micros + @micros
  }
}

// Whether this is one of the lines, at its true position and time, if they begin at `start`.
pub spec fn Found.is_in(self, lines: [Line], start: Offset) -> Bool {
  index = @start.steps - start.steps
  line = lines.get(index) else return false
  @start.micros == start.micros + total_micros(lines[..index])
    and @name == line.name
    and @micros == line.micros
    and @value == line.value
    and @levels == line.levels
}

// Whether the rests that it counts before it all come after `start`.
spec fn Found.has_rests_after(self, start: Offset) -> Bool {
  0 <= (@earlier_rests else 0) <= @start.steps - start.steps
}
