// Why a lookup's arithmetic can't overflow. The whole routine's totals fit in an Int, and no step
// is negative, so the totals of every stretch of it fit too.
part of sequence

// Whether its length fits in an Int in every round that it runs in.
spec fn Sequence.is_short(self) -> Bool { @length().always_fits(@round_counts) }

spec fn Sequence.length(self) -> Ramp { @starts[@items.size].micros }

spec fn Offset.has_room_for(self, lines: [Line]) -> Bool {
  @steps >= 0
    and is_int(@steps + lines.size)
    and @micros >= 0
    and is_int(@micros)
    and is_int(@micros + total_micros(lines))
}

// What a lookup knows when it reaches a sequence that begins at `start`.
spec fn Sequence.can_search(self, levels: [Level], start: Offset) -> Bool {
  are_within(levels, @round_counts) and @is_short() and start.has_room_for(@written_out(levels))
}

spec fn Repeat.can_search(self, levels: [Level], start: Offset) -> Bool {
  @is_at_depth(levels.size)
    and @is_inside(@body.round_counts[..levels.size])
    and are_within(levels, @body.round_counts[..levels.size])
    and @body.is_short()
    and @between.is_short()
    and start.has_room_for(@rounds_written_out(@rounds, levels))
}

// A sequence's first items have no more steps, and take no longer, than all of them.
proof fn stretch_is_smaller(sequence: Sequence, count: Int, levels: [Level]) {
  require 0 <= count <= sequence.items.size and are_within(levels, sequence.round_counts)

  spec start = sequence.starts[count]
  claim 0 <= start.steps <= sequence.written_out(levels).size
  claim 0 <= start.micros.value_in(levels) <= sequence.length().value_in(levels)
  claim sequence.length().value_in(levels) == total_micros(sequence.written_out(levels))

  prefix_is_shorter(
    items_written_out(sequence.items[..count], levels),
    sequence.written_out(levels),
  )
}

proof fn prefix_is_shorter(prefix: [Line], lines: [Line]) {
  require prefix.is_prefix_of(lines) and has_no_negative(lines)
  claim 0 <= total_micros(prefix) <= total_micros(lines)
}

// What `Offset.past` needs, in order to move past the first `count` items.
proof fn start_fits(sequence: Sequence, count: Int, levels: [Level]) {
  require 0 <= count <= sequence.items.size
  require sequence.is_short() and are_within(levels, sequence.round_counts)

  spec start = sequence.starts[count]
  claim start.micros.fits_on_the_way_to(levels)
  claim 0 <= start.steps <= sequence.written_out(levels).size
  claim 0 <= start.micros.value_in(levels) <= total_micros(sequence.written_out(levels))

  prove every around: Rounds {
    if are_within(around.levels, sequence.round_counts) {
      is_int(start.micros.value_in(around.levels))
    }
  } by {
    stretch_is_smaller(sequence, count, around.levels)
  }

  ramp.subtotals_fit(start.micros, levels, sequence.round_counts)
  stretch_is_smaller(sequence, count, levels)
}

// What `sum_at` needs, in order to add up the first `count` rounds of a body or a rest.
proof fn sum_fits(sequence: Sequence, count: Int, levels: [Level]) {
  require sequence.is_short() and sequence.round_counts.size == levels.size + 1

  spec outer_counts = sequence.round_counts[..levels.size]
  spec rounds = sequence.round_counts[levels.size]
  spec length = sequence.length()

  require are_within(levels, outer_counts) and 1 <= count <= rounds

  claim length.fits_on_the_way_to(levels)
  claim is_int(length.value_in(levels) + length.change_at(levels.size) * (count - 1))
  claim sequence.starts[sequence.items.size].steps >= 0

  prove sequence.round_counts == outer_counts + [rounds]
  ramp.outer_rounds_fit(length, outer_counts, rounds)
  ramp.subtotals_fit(length, levels, outer_counts)
  ramp.round_fits(length, levels, outer_counts, count, rounds)
  start_is_right(sequence, sequence.items.size, Rounds {
    levels: levels + [Level { name: "", round: 1, rounds: 1 }],
  })
}

proof fn item_is_shorter(sequence: Sequence, index: Int, levels: [Level]) {
  require 0 <= index < sequence.items.size and are_within(levels, sequence.round_counts)

  spec lines = sequence.items[index].written_out(levels)
  claim has_no_negative(lines)
  claim 0 <= total_micros(lines) <= sequence.length().value_in(levels)
  claim sequence.starts[index].steps + lines.size <= sequence.written_out(levels).size
  claim sequence.starts[index].micros.value_in(levels) + total_micros(lines)
    <= total_micros(sequence.written_out(levels))

  start_is_right(sequence, index, Rounds { levels })
  start_is_right(sequence, index + 1, Rounds { levels })
  stretch_is_smaller(sequence, index + 1, levels)
}

// What a lookup needs, in order to go into one item.
proof fn item_fits(sequence: Sequence, index: Int, levels: [Level]) {
  require 0 <= index < sequence.items.size
  require sequence.is_short() and are_within(levels, sequence.round_counts)

  spec item = sequence.items[index]
  claim if item is :step(action) {
    action.micros.fits_on_the_way_to(levels)
      and if action.value is some(value) {
        value.fits_on_the_way_to(levels) and is_int(value.value_in(levels))
      } else {
        true
      }
  }

  claim if item is :repeat(repeat) {
    repeat.is_inside(sequence.round_counts) and repeat.body.is_short() and repeat.between.is_short()
  }

  claim if item is :cut(cut) {
    cut.repeat.is_inside(sequence.round_counts)
      and cut.repeat.body.is_short()
      and cut.repeat.between.is_short()
      and cut.end.can_cut(cut.repeat.rounds_written_out(cut.repeat.rounds, levels))
  }

  claim sequence.starts[index].steps + item.written_out(levels).size
    <= sequence.written_out(levels).size
  claim sequence.starts[index].micros.value_in(levels) + total_micros(item.written_out(levels))
    <= total_micros(sequence.written_out(levels))

  item_is_shorter(sequence, index, levels)
  prove every around: Rounds {
    if are_within(around.levels, sequence.round_counts) {
      is_int(total_micros(item.written_out(around.levels)))
    }
  } by {
    item_is_shorter(sequence, index, around.levels)
  }

  match item {
    :step(action) => {
      ramp.subtotals_fit(action.micros, levels, sequence.round_counts)

      // A value fits in every round because `add_step` refuses one that doesn't.
      if action.value is some(value) { ramp.subtotals_fit(value, levels, sequence.round_counts) }
    }
    :repeat(repeat) => parts_are_short(repeat, sequence.round_counts)
    :cut(cut) => parts_are_short(cut.repeat, sequence.round_counts)
  }
}

// If a repeat's length always fits, so do those of its body and its rest.
proof fn parts_are_short(repeat: Repeat, outer_counts: [Int]) {
  require repeat.is_inside(outer_counts)
  require every around: Rounds {
    if are_within(around.levels, outer_counts) {
      is_int(total_micros(repeat.rounds_written_out(repeat.rounds, around.levels)))
    }
  }

  claim repeat.body.is_short() and repeat.between.is_short()

  prove every inside: Rounds {
    if are_within(inside.levels, repeat.body.round_counts) {
      is_int(repeat.body.length().value_in(inside.levels))
        and if are_within(inside.levels, repeat.between.round_counts) {
          is_int(repeat.between.length().value_in(inside.levels))
        } else {
          true
        }
    }
  } by {
    around = Rounds { levels: inside.levels[..outer_counts.size] }
    round_is_shorter(repeat, inside.levels[outer_counts.size].round, around.levels, outer_counts)
  }
}

// One round, with its rest, ends no later than its repeat.
proof fn round_is_shorter(repeat: Repeat, round: Int, levels: [Level], outer_counts: [Int]) {
  require repeat.is_inside(outer_counts) and are_within(levels, outer_counts)
  require 1 <= round <= repeat.rounds

  spec inside = levels + [Level { name: repeat.name, round, rounds: repeat.rounds }]
  spec earlier = total_micros(repeat.rounds_written_out(round - 1, levels))
  spec body = total_micros(repeat.body.written_out(inside))
  spec rest = if round < repeat.rounds {
    total_micros(repeat.between.written_out(inside))
  } else {
    0
  }

  claim earlier >= 0 and body >= 0 and rest >= 0
  claim earlier + body + rest <= total_micros(repeat.rounds_written_out(repeat.rounds, levels))
  claim body == repeat.body.length().value_in(inside)
  claim if round < repeat.rounds { rest == repeat.between.length().value_in(inside) }

  rounds_have_no_negative(repeat, repeat.rounds, levels, outer_counts)
  rounds_only_append(repeat, round - 1, repeat.rounds, levels)
  prefix_is_shorter(
    repeat.rounds_written_out(round, levels),
    repeat.rounds_written_out(repeat.rounds, levels),
  )
  stretch_is_smaller(repeat.body, 0, inside)
  if round < repeat.rounds { stretch_is_smaller(repeat.between, 0, inside) }
}
