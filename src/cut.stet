// A repeat that's cut short when its time is up, as a `for` is.
part of sequence

// Only the first `end.steps` steps of the repeat run, and the last of them stops at `end.micros`.
data Cut { repeat: Repeat, end: Offset }

// Adds a repeat that stops when `time` is up. Its last round has to begin before then.
pub fn Sequence.add_cut_repeat(edit self, take repeat: Repeat, time: Duration) fails Reason {
  require repeat.body.round_counts == @round_counts + [repeat.rounds]
  require repeat.between.round_counts == @round_counts + [repeat.rounds - 1]
  require time > 0s

  whole = @extent_of(repeat)
  if whole.micros.first > longest_micros { fail :too_long }

  // The time is up in the rests that would have followed the last round.
  if whole.micros.first < time.micros() { return @add(:repeat(repeat), whole) }

  // Its durations don't change with the repeats around it, so any of their rounds will do.
  levels = @round_counts.map(rounds => Level { name: "", round: 1, rounds })
  end = repeat.end_by(time.micros(), levels)
  @add(:cut(Cut { repeat, end }), Extent { steps: end.steps, micros: Ramp { first: end.micros } })
}

// Where a repeat ends if it's stopped at `time`. It never ends on a rest between rounds.
fn Repeat.end_by(self, time: Int, levels: [Level]) -> Offset {
  last = find_in_repeat(self, :micros(time - 1), Offset {}, levels)
  earlier_rests = last.earlier_rests
    else return Offset { steps: last.start.steps + 1, micros: time }
  find_in_repeat(self, :position(last.start.steps - earlier_rests), Offset {}, levels).start
}

// The part that's cut off might not fit after `start`, so this searches from zero.
fn find_in_cut(cut: Cut, target: Target, start: Offset, take levels: List<Level>) -> Found {
  require levels.size < max_nesting
  decreases 3 * (max_nesting - levels.size) + 1

  var found = find_in_repeat(cut.repeat, target.since(start), Offset {}, levels)
  found.micros = min(found.micros, cut.end.micros - found.start.micros)
  found.start.steps += start.steps
  found.start.micros += start.micros
  found
}

fn Target.since(self, start: Offset) -> Target {
  match self {
    :position(position) => :position(position - start.steps)
    :micros(micros) => :micros(Int(micros - start.micros))
  }
}
