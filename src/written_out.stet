// What a routine means: the list of steps that you get by writing it out, round by round. The
// claims measure the folded form against this, so it never reads the extents that are kept in
// `starts`.
part of sequence

// One step of a routine that has been written out.
pub spec data Line { name: Text, micros: Int, value: Int?, levels: List<Level> }

pub spec fn Sequence.written_out(self, levels: [Level]) -> List<Line> {
  items_written_out(@items, levels)
}

spec fn items_written_out(items: [Item], levels: [Level]) -> List<Line> {
  items.flat_map(item => item.written_out(levels))
}

spec fn Item.written_out(self, levels: [Level]) -> List<Line> {
  match self {
    :step(action) => [action.line(levels)]
    :repeat(repeat) => repeat.rounds_written_out(repeat.rounds, levels)
    :cut(cut) => cut_short(cut.repeat.rounds_written_out(cut.repeat.rounds, levels), cut.end)
  }
}

// The first `end.steps` lines, with the last of them stopping at `end.micros`.
spec fn cut_short(lines: [Line], end: Offset) -> List<Line> {
  last = lines.get(end.steps - 1) else return []
  earlier = lines[..end.steps - 1]
  earlier + [Line { ..last, micros: end.micros - total_micros(earlier) }]
}

// Rounds 1 to `round`, each with the rest that follows it.
spec fn Repeat.rounds_written_out(self, round: Int, levels: [Level]) -> List<Line> {
  if not (1 <= round <= @rounds) { return [] }
  inside = levels + [Level { name: @name, round, rounds: @rounds }]
  lines = @rounds_written_out(round - 1, levels) + @body.written_out(inside)
  if round < @rounds { lines + @between.written_out(inside) } else { lines }
}

spec fn Action.line(self, levels: [Level]) -> Line {
  Line { name: @name, micros: @micros.value_in(levels), value: @value?.value_in(levels), levels }
}

pub spec fn total_micros(lines: [Line]) -> Int { lines.sum(line => line.micros) }

pub spec fn has_no_negative(lines: [Line]) -> Bool {
  every line in lines { line.micros >= 0 }
}

spec fn Extent.measures(self, lines: [Line], levels: [Level]) -> Bool {
  @steps == lines.size and @micros.value_in(levels) == total_micros(lines)
}

// Whether `starts` is right in these rounds.
spec fn are_measured(items: [Item], starts: [Extent], levels: [Level]) -> Bool {
  starts.size == items.size + 1 and every count, start in starts {
    start.measures(items_written_out(items[..count], levels), levels)
  }
}

// Whether a repeat was built to go inside this many others.
spec fn Repeat.is_at_depth(self, depth: Int) -> Bool {
  @body.round_counts.size == depth + 1 and @between.round_counts.size == depth + 1
}

// Whether an item was built to go inside repeats that have these numbers of rounds.
spec fn Item.belongs_in(self, round_counts: [Int]) -> Bool {
  match self {
    :step(action) => if action.value is some(value) {
      value.always_fits(round_counts)
    } else {
      true
    }
    :repeat(repeat) => repeat.is_inside(round_counts) and round_counts.size < max_nesting
    :cut(cut) => cut.repeat.is_inside(round_counts) and round_counts.size < max_nesting
  }
}

spec fn Repeat.is_inside(self, round_counts: [Int]) -> Bool {
  @body.round_counts == round_counts + [@rounds]
    and @between.round_counts == round_counts + [@rounds - 1]
}
