// Compares the package with a model that writes every routine out in full. The model shares no code
// with the package, and reaches it only through a routine's text.
import random { Rng }
import repeats { Error, Level, Routine }
import ./plan { Amount, Block, Drill, Plan, is_hidden, pick, repeat_names, spell, step_names }

data Line { name: Text, micros: i128, value: i128?, levels: List<Level> }

fn amount_in(amount: Amount, levels: [Level]) -> i128 {
  var total = i128(amount.first)
  for depth, level in levels {
    for _ in 1..level.round { total += amount.changes[depth] }
  }

  total
}

fn write_out(plans: [Plan], levels: [Level], edit lines: List<Line>) {
  is_last_round = levels.last() is some(level) and level.round == level.rounds
  for plan in plans {
    match plan {
      :drill(drill) => if not (drill.is_between and is_last_round) {
        value = drill.value.map(amount => amount_in(amount, levels))
        lines.push(Line {
          name: drill.name,
          micros: amount_in(drill.micros, levels),
          value,
          levels,
        })
      }
      :group(inner) => write_out(inner, levels, edit lines)
      :repeat(block) => for round in 1..=block.rounds {
        level = Level { name: block.name, round, rounds: block.rounds }
        write_out(block.plans, levels + [level], edit lines)
      }
    }
  }
}

// `names` has the names of the repeats around the step, outermost first.
fn draw_amount(edit rng: Rng, names: [Text], scale: Int) -> Amount {
  first = if rng.below(8) == 0 { 0 } else { rng.below(20) }
  changes = List.filled_by(names.size, depth => {
    if is_hidden(names, depth) or rng.below(2) == 0 { 0 } else { (rng.below(7) - 2) * scale }
  })

  Amount { first: first * scale, changes }
}

fn draw_drill(edit rng: Rng, names: [Text], scale: Int, is_between: Bool) -> Plan {
  name = pick(edit rng, step_names)
  micros = draw_amount(edit rng, names, scale)
  value = if rng.below(3) == 0 { some(draw_amount(edit rng, names, -1)) } else { none }
  :drill(Drill { name, micros, value, is_between })
}

fn draw_plans(edit rng: Rng, names: [Text], scale: Int) -> List<Plan> {
  var plans = List<Plan>()
  for _ in 0..=rng.below(3) {
    if names.size < 4 and rng.below(2) == 0 {
      name = pick(edit rng, repeat_names)
      inside = names + [name]
      var inner = draw_plans(edit rng, inside, scale)
      for _ in 0..rng.below(3) { inner.push(draw_drill(edit rng, inside, scale, true)) }
      rounds = 1 + rng.below(if rng.below(10) == 0 { 30 } else { 4 })
      plans.push(:repeat(Block { name, rounds, plans: inner }))
    } else {
      plans.push(draw_drill(edit rng, names, scale, false))
    }

    if rng.below(8) == 0 { plans = [:group(plans)] }
  }

  plans
}

// Looks up each line by its position, and at its first, middle and last microsecond.
fn check_lookups(routine: Routine, lines: [Line]) {
  var start = 0s
  for position, line in lines {
    duration = Int(line.micros) * 1us
    value = line.value.map(number => Int(number))
    step = repeats.Step { name: line.name, position, start, duration, value, levels: line.levels }
    expect routine.step(position) == step

    for passed in [0s, duration / 2, duration - 1us] {
      if duration == 0s { break }
      routine_remaining = routine.duration - start - passed
      expect routine.at(start + passed)
        == repeats.Progress { step, step_remaining: duration - passed, routine_remaining }
    }

    start += duration
  }

  expect routine.step_count == lines.size and routine.duration == start
  expect routine.step(lines.size) is none and routine.at(start) is none
}

type Outcome = accepted | negative | too_long

// Checks a random routine whose durations are multiples of `scale` microseconds.
fn check_routine(edit rng: Rng, scale: Int) -> Outcome {
  plans = draw_plans(edit rng, [], scale)
  text = spell(plans, edit rng)
  var lines = List<Line>()
  write_out(plans, [], edit lines)

  is_too_long = lines.sum(line => max(line.micros, 0)) > 1 << 60
  if lines.any(line => line.micros < 0) {
    if is_too_long {
      // The spec doesn't say which of two faults is reported.
      expect repeats.parse(text) fails Error { reason: :negative_duration | :too_long, .. }
    } else {
      expect repeats.parse(text) fails Error { reason: :negative_duration, .. }
    }

    return :negative
  }

  if is_too_long {
    expect repeats.parse(text) fails Error { reason: :too_long, .. }
    return :too_long
  }

  routine = repeats.parse(text) catch error { panic("{text} was refused: {error}") }
  check_lookups(routine, lines)
  :accepted
}

test "a routine agrees with its written-out form" (seed: u32) {
  var rng = random.new(seed)

  // Round numbers of seconds and minutes can be spelled as fractions of the larger units.
  for scale in [1, 750_000, 1_000_003, 540_000_000, 1 << 52] { _ = check_routine(edit rng, scale) }
}

test "the random routines reach every outcome often" {
  var rng = random.new(1)
  outcomes = List.filled_by(1000, _ => check_routine(edit rng, 1 << 52))
  for outcome in Outcome.all { expect outcomes.count(seen => seen == outcome) >= 100 }
}
