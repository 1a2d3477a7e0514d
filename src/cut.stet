// A repeat that's cut short when its time is up, as a `for` is.
part of sequence

// Only the first `end.steps` steps of the repeat run, and the last of them stops at `end.micros`.
type Cut { repeat: Repeat, end: Offset }
  // That's so whichever rounds the repeats around it are in.
  claim every around: Rounds {
    if @repeat.is_at_depth(around.levels.size) {
      @end.can_cut(@repeat.rounds_written_out(@repeat.rounds, around.levels))
    }
  }

// Adds a repeat that stops when `time` is up. Its last round has to begin before then.
pub fn Sequence.add_cut_repeat(edit self, take repeat: Repeat, time: Duration) fails Reason {
  require repeat.body.round_counts == @round_counts + [repeat.rounds]
  require repeat.between.round_counts == @round_counts + [repeat.rounds - 1]
  require repeat.body.fixed_depth == @round_counts.size
  require repeat.between.fixed_depth == @round_counts.size

  // It never runs past its time, in any round of the repeats around it.
  claim every around: Rounds {
    if succeeds and around.levels.size == @round_counts.size {
      total_micros(@written_out(around.levels))
        <= total_micros((old self).written_out(around.levels)) + time.micros()
    }
  }

  // The parser has refused these already, but the search for the end is proved from them.
  if time <= 0s { fail :no_time }
  if @round_counts.any(rounds => rounds < 1) { fail :no_rounds }

  // Its durations don't change with the repeats around it, so their first rounds stand for all.
  levels = @round_counts.map(rounds => Level { name: "", round: 1, rounds })
  whole = @extent_of(repeat)
  if whole.micros.first > longest_micros { fail :too_long }
  prove every around: Rounds {
    if are_within(around.levels, @round_counts) {
      has_no_negative(repeat.rounds_written_out(repeat.rounds, around.levels))
    }
  } by {
    rounds_have_no_negative(repeat, repeat.rounds, around.levels, @round_counts)
  }

  proof ramp.value_is_first(whole.micros, levels)
  spec lines = repeat.rounds_written_out(repeat.rounds, levels)
  prove whole.measures(lines, Rounds { levels }.levels) and has_no_negative(lines)
  prove every around: Rounds {
    if around.levels.size == levels.size {
      total_micros(repeat.rounds_written_out(repeat.rounds, around.levels)) == whole.micros.first
    }
  } by {
    repeat_keeps_time(repeat, levels, around.levels, Offset {})
  }

  // The time is up in the rests that would have followed the last round.
  if whole.micros.first < time.micros() { return @add(:repeat(repeat), whole) }

  proof parts_are_short(repeat, @round_counts)
  end = repeat.end_by(time.micros(), levels)
  prove every around: Rounds {
    if around.levels.size == levels.size {
      end.can_cut(repeat.rounds_written_out(repeat.rounds, around.levels))
    }
  } by {
    repeat_keeps_time(repeat, levels, around.levels, end)
  }

  @add_cut(Cut { repeat, end })
}

fn Sequence.add_cut(edit self, take cut: Cut) fails Reason {
  proved require cut.repeat.is_inside(@round_counts) and @round_counts.size < max_nesting
  proved require cut.repeat.is_fixed(@fixed_depth)
  claim every around: Rounds {
    if succeeds and around.levels.size == @round_counts.size {
      total_micros(@written_out(around.levels))
        == total_micros((old self).written_out(around.levels)) + old cut.end.micros
    }
  }

  extent = Extent { steps: cut.end.steps, micros: Ramp { first: cut.end.micros } }
  spec kept = cut
  item = Item.cut(Box.of(cut))
  prove every around: Rounds {
    if around.levels.size == @round_counts.size {
      extent.measures(item.written_out(around.levels), around.levels)
        and has_no_negative(item.written_out(around.levels))
    }
  } by {
    cut_is_measured(kept.repeat.rounds_written_out(kept.repeat.rounds, around.levels), kept.end)
    ramp.value_is_first(extent.micros, around.levels)
  }

  @add(item, extent)
}

// Where a repeat ends if it's stopped at `time`. It never ends on a rest between rounds.
fn Repeat.end_by(self, time: Int, levels: [Level]) -> Offset {
  require levels.size < max_nesting
  spec lines = @rounds_written_out(@rounds, levels)
  proved require @can_search(levels, Offset {}) and has_no_negative(lines)
  proved require 0 < time <= total_micros(lines)
  claim never panics except ["deep recursion"]
  claim result.can_cut(lines) and result.micros <= time

  last = find_in_repeat(self, :micros(time - 1), Offset {}, levels)
  earlier_rests = last.earlier_rests
    else return Offset { steps: last.start.steps + 1, micros: time }
  find_in_repeat(self, :position(last.start.steps - earlier_rests), Offset {}, levels).start
}

// The part that's cut off might not fit after `start`, so this searches from zero.
fn find_in_cut(cut: Cut, target: Target, start: Offset, take levels: List<Level>) -> Found {
  require levels.size < max_nesting
  decreases 3 * (max_nesting - levels.size) + 1
  spec uncut = cut.repeat.rounds_written_out(cut.repeat.rounds, old levels)
  spec lines = cut_short(uncut, cut.end)
  proved require cut.repeat.can_search(levels, Offset {}) and cut.end.can_cut(uncut)
  proved require start.has_room_for(lines) and target.is_in(lines, start)
  claim never panics except ["deep recursion"]
  claim result.answers(target) and result.is_in(lines, start)
  claim if result.value is some(value) { is_int(value) }
  claim result.has_rests_after(start)

  proof cut_is_measured(uncut, cut.end)
  var found = find_in_repeat(cut.repeat, target.since(start), Offset {}, levels)
  proof step_is_kept(uncut, cut.end, found.start.steps)
  found.micros = min(found.micros, cut.end.micros - found.start.micros)
  found.start.steps += start.steps
  found.start.micros += start.micros
  found
}

fn Target.since(self, start: Offset) -> Target {
  proved require start.steps >= 0 and start.micros >= 0 and @is_past([], start)
  claim never panics

  match self {
    :position(position) => :position(position - start.steps)
    :micros(micros) => :micros(Int(micros - start.micros))
  }
}

// The claims above are written in these terms.

// Whether this falls in or at the end of the last of the lines that it keeps, and they can all be
// searched.
spec fn Offset.can_cut(self, lines: [Line]) -> Bool {
  has_no_negative(lines)
    and is_int(lines.size)
    and is_int(total_micros(lines))
    and 0 <= @steps <= lines.size
    and total_micros(lines[..max(@steps - 1, 0)]) <= @micros <= total_micros(lines[..@steps])
}

// Whether an item's durations stay the same through the rounds of the outermost `depth` repeats.
spec fn Item.is_fixed(self, depth: Int) -> Bool {
  match self {
    :step(action) => every outer in 0..depth { action.micros.change_at(outer) == 0 }
    :repeat(repeat) => repeat.is_fixed(depth)
    :cut(cut) => cut.repeat.is_fixed(depth)
  }
}

spec fn Repeat.is_fixed(self, depth: Int) -> Bool {
  @body.fixed_depth >= depth and @between.fixed_depth >= depth
}
