// Compares the package with a model that writes every routine out in full. The model shares no code
// with the package, and reaches it only through a routine's text.
import random { Rng }
import repeats { Level, Reason, Routine }
import ./helpers { refusal }
import ./plan {
  Amount, Block, Drill, Limit, Plan, is_hidden, pick, repeat_names, spell, step_names,
}

const longest = 1 << 60

data Line { name: Text, micros: i128, value: i128?, levels: List<Level>, is_between: Bool }

fn amount_in(amount: Amount, levels: [Level]) -> i128 {
  var total = i128(amount.first)
  for depth, level in levels {
    for _ in 1..level.round { total += amount.changes[depth] }
  }

  total
}

// Adds the reasons to refuse these plans to `faults`, apart from those that show in the lines.
fn write_out(plans: [Plan], levels: [Level], edit faults: Set<Reason>) -> List<Line> {
  is_last_round = levels.last() is some(level) and level.round == level.rounds
  var lines = List<Line>()
  for plan in plans {
    match plan {
      :drill(drill) => if not (drill.is_between and is_last_round) {
        lines.push(Line {
          name: drill.name,
          micros: amount_in(drill.micros, levels),
          value: drill.value.map(amount => amount_in(amount, levels)),
          levels,
          is_between: drill.is_between,
        })
      }
      :group(inner) => lines += write_out(inner, levels, edit faults)
      :repeat(block) => lines += match block.limit {
        some(limit) => write_timed(block, limit, levels, edit faults)
        none => write_rounds(block, block.rounds, levels, edit faults)
      }
    }
  }

  lines
}

fn write_rounds(
  block: Block,
  rounds: Int,
  levels: [Level],
  edit faults: Set<Reason>,
) -> List<Line> {
  var lines = List<Line>()
  for round in 1..=rounds {
    level = Level { name: block.name, round, rounds }
    lines += write_out(block.plans, levels + [level], edit faults)
  }

  lines
}

fn check_lines(lines: [Line], edit faults: Set<Reason>) {
  if lines.any(line => line.micros < 0) { faults.add(:negative_duration) }
  if lines.sum(line => max(line.micros, 0)) > longest { faults.add(:too_long) }
}

fn write_timed(
  block: Block,
  limit: Limit,
  levels: [Level],
  edit faults: Set<Reason>,
) -> List<Line> {
  rounds = count_rounds(block, limit, levels, edit faults)
  counted = write_rounds(block, rounds, levels, edit faults)
  check_lines(counted, edit faults)
  if limit.is_within { return counted }

  var lines = List<Line>(), left = i128(limit.micros)
  for line in counted {
    if left <= 0 { break }
    lines.push(Line { ..line, micros: min(line.micros, left) })
    left -= line.micros
  }

  while lines.last()?.is_between == true { _ = lines.pop() }
  lines
}

// Runs one round after another against a clock, until the time is up or a negative step has run.
fn count_rounds(block: Block, limit: Limit, levels: [Level], edit faults: Set<Reason>) -> Int {
  var clock: i128 = 0, round = 1, has_fallen = false
  loop {
    var ignored = Set<Reason>()
    level = Level { name: block.name, round, rounds: round + 1 }
    lines = write_out(block.plans, levels + [level], edit ignored)
    rests_start = lines.find_where(line => line.is_between and line.levels.size == levels.size + 1)
    body = lines[..(rests_start else lines.size)]
    clock += body.sum(line => line.micros)
    if limit.is_within and clock > limit.micros {
      if round == 1 { faults.add(:round_does_not_fit) }
      return max(round - 1, 1)
    }

    if has_fallen or body.any(line => line.micros < 0) or clock >= limit.micros { return round }
    for rest in lines[body.size..] {
      clock += rest.micros
      has_fallen = has_fallen or rest.micros < 0
      if clock >= limit.micros { return round }
    }

    // A step that takes no time in two rounds has no change.
    if round == 2 and clock == 0 and not has_fallen {
      faults.add(:rounds_take_no_time)
      return round
    }

    round += 1
  }
}

// What a random routine is made from. Its durations are multiples of `scale` microseconds, and
// `timed_share` of its repeats are timed.
data Mix { scale: Int, timed_share: F64, depth: Int = 4 }

// `names` has the names of the repeats around the step, outermost first. The amount doesn't change
// with the first `fixed` of them.
fn draw_amount(edit rng: Rng, names: [Text], fixed: Int, scale: Int) -> Amount {
  first = if rng.below(8) == 0 { 0 } else { rng.below(20) }
  changes = List.filled_by(names.size, depth => {
    if depth < fixed or is_hidden(names, depth) or rng.below(2) == 0 { return 0 }
    (rng.below(7) - 2) * scale
  })

  Amount { first: first * scale, changes }
}

fn draw_drill(edit rng: Rng, names: [Text], fixed: Int, scale: Int, is_between: Bool) -> Plan {
  name = pick(edit rng, step_names)
  micros = draw_amount(edit rng, names, fixed, scale)
  value = if rng.below(3) == 0 { some(draw_amount(edit rng, names, 0, -1)) } else { none }
  :drill(Drill { name, micros, value, is_between })
}

// A time that's up at or near the end of one of the block's steps, or halfway through it.
fn draw_limit(edit rng: Rng, block: Block, depth: Size) -> Limit {
  var ignored = Set<Reason>()
  levels = List.filled(depth, Level { name: "", round: 1, rounds: 1 })
  lines = write_rounds(block, block.rounds + 1, levels, edit ignored)
  last = rng.below(lines.size)
  early = pick(edit rng, [0, 0, 1, -1, lines[last].micros / 2])
  micros = lines[..=last].sum(line => line.micros) - early
  Limit { is_within: rng.chance(0.3), micros: Int(max(1, min(micros, longest))) }
}

fn draw_plans(edit rng: Rng, names: [Text], fixed: Int, mix: Mix) -> List<Plan> {
  var plans = List<Plan>()
  for _ in 0..=rng.below(3) {
    if names.size < mix.depth and rng.below(2) == 0 {
      plans.push(:repeat(draw_block(edit rng, names, fixed, mix)))
    } else {
      plans.push(draw_drill(edit rng, names, fixed, mix.scale, false))
    }

    if rng.below(8) == 0 { plans = [:group(plans)] }
  }

  plans
}

fn draw_block(edit rng: Rng, names: [Text], outer_fixed: Int, mix: Mix) -> Block {
  name = pick(edit rng, repeat_names)
  inside = names + [name]
  is_timed = rng.chance(mix.timed_share)
  fixed = if is_timed { names.size } else { outer_fixed }
  var plans = draw_plans(edit rng, inside, fixed, mix)
  for _ in 0..rng.below(3) {
    plans.push(draw_drill(edit rng, inside, fixed, mix.scale, true))
  }

  rounds = 1 + rng.below(if rng.below(10) == 0 { 30 } else { 4 })
  var block = Block { name, rounds, plans }
  if is_timed { block.limit = draw_limit(edit rng, block, names.size) }
  block
}

// Looks up each line by its position, and at its first, middle and last microsecond.
fn check_lookups(routine: Routine, lines: [Line]) {
  var start = 0s
  for position, line in lines {
    duration = Int(line.micros) * 1us
    value = line.value.map(number => Int(number))
    step = repeats.Step { name: line.name, position, start, duration, value, levels: line.levels }
    expect routine.step(position) == step

    for passed in [0s, duration / 2, duration - 1us] {
      if duration == 0s { break }
      routine_remaining = routine.duration - start - passed
      expect routine.at(start + passed)
        == repeats.Progress { step, step_remaining: duration - passed, routine_remaining }
    }

    start += duration
  }

  expect routine.step_count == lines.size and routine.duration == start
  expect routine.step(lines.size) is none and routine.at(start) is none
}

// Checks a routine, and returns the reasons to refuse it.
fn check_plans(edit rng: Rng, plans: [Plan]) -> List<Reason> {
  text = spell(plans, edit rng)
  var faults = Set<Reason>()
  lines = write_out(plans, [], edit faults)
  check_lines(lines, edit faults)

  // The spec doesn't say which of several faults is reported.
  routine = repeats.parse(text) catch error {
    if not faults.has(error.reason) { panic("{text} was wrongly refused: {error}") }
    return faults.keys()
  }

  if not faults.is_empty() { panic("{text} was accepted despite {faults.keys()}") }
  check_lookups(routine, lines)
  []
}

fn check_routine(edit rng: Rng, scale: Int, timed_share: F64 = 0.0) -> List<Reason> {
  plans = draw_plans(edit rng, [], 0, Mix { scale, timed_share })
  check_plans(edit rng, plans)
}

test "a routine agrees with its written-out form" (seed: u32) {
  var rng = random.new(seed)

  // Round numbers of seconds and minutes can be spelled as fractions of the larger units.
  for scale in [1, 750_000, 1_000_003, 540_000_000, 1 << 52] { _ = check_routine(edit rng, scale) }
}

test "a routine with timed repeats agrees with its written-out form" (seed: u32) {
  var rng = random.new(seed)
  for scale in [1, 750_000, 1 << 52] { _ = check_routine(edit rng, scale, timed_share: 0.6) }
}

test "the random routines reach every outcome often" {
  var rng = random.new(1)
  outcomes = List.filled_by(1000, _ => check_routine(edit rng, 1 << 52))
  expect outcomes.count(faults => faults.is_empty()) >= 100
  expect outcomes.count(faults => faults.has(:negative_duration)) >= 100
  expect outcomes.count(faults => faults == [:too_long]) >= 100
}

test "random timed repeats agree too, and are often accepted or refused for each reason alone" {
  var rng = random.new(1)

  // These are only two levels deep, so that many can be tried and few have several faults.
  outcomes = List.filled_by(3000, _ => {
    mix = Mix { scale: pick(edit rng, [0, 1, 1, 1, 1 << 54]), timed_share: 0.8, depth: 2 }
    plans: List<Plan> = [:repeat(draw_block(edit rng, [], 0, mix))]
    check_plans(edit rng, plans)
  })

  expect outcomes.count(faults => faults.is_empty()) >= 500

  reasons: List<Reason> = [:negative_duration, :too_long, :rounds_take_no_time, :round_does_not_fit]
  for reason in reasons { expect outcomes.count(faults => faults == [reason]) >= 25 }
}

// A step that falls below zero within a few rounds of the outermost repeat, or stays as it is. It's
// in `depth` repeats.
fn draw_rung(edit rng: Rng, name: Str, depth: Size, is_between: Bool) -> Plan {
  changes = List.filled_by(depth, level => if level == 0 { -rng.below(3) } else { rng.below(2) })
  micros = Amount { first: rng.below(7), changes }
  :drill(Drill { name, micros, value: none, is_between })
}

fn draw_ladder(edit rng: Rng, limit: Limit) -> Block {
  inner = Block {
    name: "rep",
    rounds: 1 + rng.below(3),
    plans: [draw_rung(edit rng, "step_b", 2, false), draw_rung(edit rng, "step_c", 2, true)],
  }

  var plans: List<Plan> = [draw_rung(edit rng, "step_a", 1, false)]
  if rng.chance(0.5) { plans.insert(rng.below(2), :repeat(inner)) }
  for name in ["step_d", "step_e"].first_items(rng.below(3)) {
    plans.push(draw_rung(edit rng, name, 1, true))
  }

  Block { name: "set", rounds: 1, plans, limit }
}

test "a ladder is refused for a step in its earliest round that has a negative one" (seed: u32) {
  var rng = random.new(seed)
  for _ in 0..20 {
    limit = Limit { is_within: rng.chance(0.5), micros: 1 + rng.below(100) }
    ladder = draw_ladder(edit rng, limit)
    if check_plans(edit rng, [:repeat(ladder)]) != [:negative_duration] { continue }

    var ignored = Set<Reason>()
    lines = write_rounds(ladder, count_rounds(ladder, limit, [], edit ignored), [], edit ignored)
    negative = lines.filter(line => line.micros < 0)
    earliest = negative.filter(line => line.levels[0] == negative[0].levels[0])

    // The first name after the error is that of the step that's blamed.
    text = spell([:repeat(ladder)], edit rng)
    error = refusal(text) else panic("{text} was accepted")
    blamed = text[error.offset..].cut_text("step_").1 else panic("{text} has no step at {error}")
    if not earliest.any(line => "step_{blamed}".starts_with(line.name)) {
      panic("{text} was refused at {error}, and not for {earliest[0].name}")
    }
  }
}
