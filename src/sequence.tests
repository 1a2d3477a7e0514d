test "a repeat can't go deeper than a lookup is proved to have stack for" {
  depth = each(max_nesting - 1, max_nesting)
  counts = List.filled(depth, 1)
  var sequence = Sequence.new(counts)
  body = Sequence.new(counts + [1])
  repeat = Repeat { name: "round", rounds: 1, body, between: Sequence.new(counts + [0]) }
  if depth < max_nesting {
    expect sequence.add_repeat(repeat) succeeds
  } else {
    expect sequence.add_repeat(repeat) fails :too_deep
  }
}

test "a cut is refused unless one search can find its end for every round around it" {
  var timed = Sequence.new([2, 2], fixed_depth: 1)
  action = Action { name: "on", micros: Ramp { first: 5, changes: [1] }, value: none }
  expect timed.add_step(action) fails :change_outside_time

  (outer_rounds, time) = each((0, 1s), (1, 0s))
  var sequence = Sequence.new([outer_rounds])
  body = Sequence.new([outer_rounds, 1], fixed_depth: 1)
  between = Sequence.new([outer_rounds, 0], fixed_depth: 1)
  repeat = Repeat { name: "round", rounds: 1, body, between }
  if time == 0s {
    expect sequence.add_cut_repeat(repeat, time) fails :no_time
  } else {
    expect sequence.add_cut_repeat(repeat, time) fails :no_rounds
  }
}
