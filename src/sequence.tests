test "a repeat can't go deeper than a lookup is proved to have stack for" {
  depth = each(max_nesting - 1, max_nesting)
  counts = List.filled(depth, 1)
  var sequence = Sequence.new(counts)
  body = Sequence.new(counts + [1])
  repeat = Repeat { name: "round", rounds: 1, body, between: Sequence.new(counts + [0]) }
  if depth < max_nesting {
    expect sequence.add_repeat(repeat) succeeds
  } else {
    expect sequence.add_repeat(repeat) fails :too_deep
  }
}
