// The inductions behind the claims in cut.stet.
part of sequence

spec fn durations(lines: [Line]) -> List<Int> { lines.map(line => line.micros) }

// Whether two lists of levels only differ in the outermost `depth` repeats.
spec fn agree_from(depth: Int, a: [Level], b: [Level]) -> Bool {
  a.size == b.size and every i in 0..a.size { i < depth or a[i].round == b[i].round }
}

proof fn items_keep_time(items: [Item], depth: Int, a: [Level], b: [Level]) {
  require agree_from(depth, a, b) and every item in items { item.is_fixed(depth) }
  claim durations(items_written_out(items, a)) == durations(items_written_out(items, b))

  if items.size > 0 {
    index = items.size - 1
    items_keep_time(items[..index], depth, a, b)
    items_split(items, index, a)
    items_split(items, index, b)
    match items[index] {
      :step(action) => ramp.values_agree(action.micros, a, b)
      :repeat(repeat) => rounds_keep_time(repeat, repeat.rounds, depth, a, b)
      :cut(cut) => {
        rounds_keep_time(cut.repeat, cut.repeat.rounds, depth, a, b)
        cuts_agree(
          cut.repeat.rounds_written_out(cut.repeat.rounds, a),
          cut.repeat.rounds_written_out(cut.repeat.rounds, b),
          cut.end,
        )
      }
    }
  }
}

proof fn rounds_keep_time(repeat: Repeat, round: Int, depth: Int, a: [Level], b: [Level]) {
  require agree_from(depth, a, b) and repeat.is_fixed(depth) and 0 <= round <= repeat.rounds
  claim durations(repeat.rounds_written_out(round, a))
    == durations(repeat.rounds_written_out(round, b))

  if round > 0 {
    level = Level { name: repeat.name, round, rounds: repeat.rounds }
    rounds_keep_time(repeat, round - 1, depth, a, b)
    items_keep_time(repeat.body.items, depth, a + [level], b + [level])
    items_keep_time(repeat.between.items, depth, a + [level], b + [level])
  }
}

proof fn cuts_agree(a: [Line], b: [Line], end: Offset) {
  require durations(a) == durations(b)
  claim durations(cut_short(a, end)) == durations(cut_short(b, end))
}

// A timed repeat takes as long, and can be cut at the same place, in any rounds around it.
proof fn repeat_keeps_time(repeat: Repeat, a: [Level], b: [Level], end: Offset) {
  require a.size == b.size and repeat.is_fixed(a.size)

  spec lines = repeat.rounds_written_out(repeat.rounds, a)
  spec others = repeat.rounds_written_out(repeat.rounds, b)
  claim total_micros(lines) == total_micros(others)
  claim if end.can_cut(lines) { end.can_cut(others) }

  rounds_keep_time(repeat, repeat.rounds, a.size, a, b)
}

proof fn cut_is_measured(lines: [Line], end: Offset) {
  require end.can_cut(lines)

  spec kept = cut_short(lines, end)
  claim kept.size == end.steps and total_micros(kept) == end.micros and has_no_negative(kept)
  claim 0 <= end.micros <= total_micros(lines)
}

// A line that comes before the end, or starts before it, keeps its start and all but its duration.
proof fn step_is_kept(lines: [Line], end: Offset, index: Int) {
  require end.can_cut(lines) and 0 <= index < lines.size

  spec start = total_micros(lines[..index])
  spec kept = cut_short(lines, end)

  require index < end.steps or start < end.micros

  claim index < end.steps and kept.size == end.steps and 0 <= start <= end.micros
  claim total_micros(kept[..index]) == start
  claim kept[index] == Line { ..lines[index], micros: min(lines[index].micros, end.micros - start) }
}
