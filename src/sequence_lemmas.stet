// The inductions behind the claims in sequence.stet and lookup.stet.
part of sequence

// The extent of a repeat's first rounds follows from those of its body and its rest.
proof fn rounds_add_up(repeat: Repeat, count: Int, levels: [Level]) {
  require 0 <= count <= repeat.rounds
  require repeat.is_at_depth(levels.size)

  spec lines = repeat.rounds_written_out(count, levels)
  spec body = repeat.body.starts[repeat.body.items.size]
  spec between = repeat.between.starts[repeat.between.items.size]
  spec rests = min(count, repeat.rounds - 1)
  claim lines.size == body.steps * count + between.steps * rests
  claim total_micros(lines)
    == body.micros.total_in(levels, count) + between.micros.total_in(levels, rests)

  if count > 0 {
    rounds_add_up(repeat, count - 1, levels)
    inside = levels + [Level { name: repeat.name, round: count, rounds: repeat.rounds }]
    start_is_right(repeat.body, repeat.body.items.size, Rounds { levels: inside })
    start_is_right(repeat.between, repeat.between.items.size, Rounds { levels: inside })
  }
}

// Applies Sequence's claim to one item in given rounds.
proof fn start_is_right(sequence: Sequence, count: Int, around: Rounds) {
  require 0 <= count <= sequence.items.size and around.levels.size == sequence.round_counts.size
  claim sequence.starts[count].measures(
    items_written_out(sequence.items[..count], around.levels),
    around.levels,
  )
}

proof fn one_more_is_measured(
  items: [Item],
  starts: [Extent],
  item: Item,
  end: Extent,
  levels: [Level],
) {
  require are_measured(items, starts, levels)
  require end.steps == starts[items.size].steps + item.written_out(levels).size
  require end.micros.value_in(levels)
    == starts[items.size].micros.value_in(levels) + total_micros(item.written_out(levels))
  claim are_measured(items + [item], starts + [end], levels)
}

proof fn items_split(items: [Item], index: Int, levels: [Level]) {
  require 0 <= index < items.size

  spec through = items_written_out(items[..index + 1], levels)
  claim through == items_written_out(items[..index], levels) + items[index].written_out(levels)
  claim items_written_out(items, levels) == through + items_written_out(items[index + 1..], levels)
}

proof fn rounds_only_append(repeat: Repeat, fewer: Int, more: Int, levels: [Level]) {
  require 0 <= fewer <= more <= repeat.rounds
  claim repeat.rounds_written_out(fewer, levels)
    .is_prefix_of(repeat.rounds_written_out(more, levels))

  if fewer < more { rounds_only_append(repeat, fewer, more - 1, levels) }
}

// A step that's found in one part of some lines is found in them all.
proof fn found_in_part(
  lines: [Line],
  earlier: [Line],
  stretch: [Line],
  start: Offset,
  stretch_start: Offset,
) {
  require (earlier + stretch).is_prefix_of(lines)
  require stretch_start.is_after(start, earlier)
  claim every found: Found {
    if found.is_in(stretch, stretch_start) { found.is_in(lines, start) }
  }
}

proof fn rounds_have_no_negative(repeat: Repeat, count: Int, levels: [Level], outer_counts: [Int]) {
  require 0 <= count <= repeat.rounds and are_within(levels, outer_counts)
  require repeat.body.round_counts == outer_counts + [repeat.rounds]
  require repeat.between.round_counts == outer_counts + [repeat.rounds - 1]
  claim has_no_negative(repeat.rounds_written_out(count, levels))

  if count > 0 {
    rounds_have_no_negative(repeat, count - 1, levels, outer_counts)
  }
}
