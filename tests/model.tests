// Compares the package with a model that writes every routine out in full. The model shares no code
// with the package, and reaches it only through a routine's text.
import random { Rng }
import repeats { Error, Level, Routine }

// `changes` has one amount for each repeat around the step.
data Amount { first: Int, changes: List<Int> }
data Drill { name: Text, micros: Amount, value: Amount?, is_between: Bool }
type Plan = drill(Drill) | group(List<Plan>) | repeat(Int, List<Plan>)

data Line { name: Text, micros: i128, value: i128?, levels: List<Level> }

const repeat_names: List<Text> = ["block", "set", "lap", "rep"]

fn amount_in(amount: Amount, levels: [Level]) -> i128 {
  var total = i128(amount.first)
  for depth, level in levels {
    for _ in 1..level.round { total += amount.changes[depth] }
  }

  total
}

fn write_out(plans: [Plan], levels: [Level], edit lines: List<Line>) {
  is_last_round = levels.last() is some(level) and level.round == level.rounds
  for plan in plans {
    match plan {
      :drill(drill) => if not (drill.is_between and is_last_round) {
        value = drill.value.map(amount => amount_in(amount, levels))
        lines.push(Line {
          name: drill.name,
          micros: amount_in(drill.micros, levels),
          value,
          levels,
        })
      }
      :group(inner) => write_out(inner, levels, edit lines)
      :repeat(rounds, inner) => for round in 1..=rounds {
        write_out(
          inner,
          levels + [Level { name: repeat_names[levels.size], round, rounds }],
          edit lines,
        )
      }
    }
  }
}

fn spell_amount(amount: Amount, unit: Str) -> Text {
  var text = "{amount.first}{unit}"
  for depth, change in amount.changes {
    if change == 0 { continue }
    text += "{if change > 0 { "+" } else { "" }}{change}{unit}"
    if depth < amount.changes.size - 1 { text += " per {repeat_names[depth]}" }
  }

  text
}

fn spell_drill(drill: Drill) -> Text {
  var text = "{spell_amount(drill.micros, "us")} {drill.name}"
  if drill.value is some(value) { text += " @ {spell_amount(value, "")}" }
  if drill.is_between { text += " between" }
  text
}

fn spell(plans: [Plan], depth: Int) -> Text {
  items = plans.map(plan => match plan {
    :drill(drill) => spell_drill(drill)
    :group(inner) => "({spell(inner, depth)})"
    :repeat(rounds, inner) => "{rounds}x {repeat_names[depth]}({spell(inner, depth + 1)})"
  })

  items.join(if depth % 2 == 0 { ", " } else { " / " })
}

fn draw_amount(edit rng: Rng, depth: Size, scale: Int) -> Amount {
  first = if rng.below(8) == 0 { 0 } else { rng.below(20) }
  changes =
    List.filled_by(depth, _ => if rng.below(2) == 0 { 0 } else { (rng.below(7) - 2) * scale })
  Amount { first: first * scale, changes }
}

fn draw_drill(edit rng: Rng, depth: Size, scale: Int, is_between: Bool) -> Plan {
  name = ["on", "off", "rest", "sit up"][rng.below(4)]
  micros = draw_amount(edit rng, depth, scale)
  value = if rng.below(3) == 0 { some(draw_amount(edit rng, depth, -1)) } else { none }
  :drill(Drill { name, micros, value, is_between })
}

fn draw_plans(edit rng: Rng, depth: Size, scale: Int) -> List<Plan> {
  var plans = List<Plan>()
  for _ in 0..=rng.below(3) {
    if depth < repeat_names.size and rng.below(2) == 0 {
      var inner = draw_plans(edit rng, depth + 1, scale)
      for _ in 0..rng.below(3) { inner.push(draw_drill(edit rng, depth + 1, scale, true)) }
      plans.push(:repeat(1 + rng.below(4), inner))
    } else {
      plans.push(draw_drill(edit rng, depth, scale, false))
    }

    if rng.below(8) == 0 { plans = [:group(plans)] }
  }

  plans
}

// Looks up each line by its position, and at its first, middle and last microsecond.
fn check_lookups(routine: Routine, lines: [Line]) {
  var start = 0s
  for position, line in lines {
    duration = Int(line.micros) * 1us
    value = line.value.map(number => Int(number))
    step = repeats.Step { name: line.name, position, start, duration, value, levels: line.levels }
    expect routine.step(position) == step

    for passed in [0s, duration / 2, duration - 1us] {
      if duration == 0s { break }
      routine_remaining = routine.duration - start - passed
      expect routine.at(start + passed)
        == repeats.Progress { step, step_remaining: duration - passed, routine_remaining }
    }

    start += duration
  }

  expect routine.step_count == lines.size and routine.duration == start
  expect routine.step(lines.size) is none and routine.at(start) is none
}

type Outcome = accepted | negative | too_long

// Checks a random routine whose durations are multiples of `scale` microseconds.
fn check_routine(edit rng: Rng, scale: Int) -> Outcome {
  plans = draw_plans(edit rng, 0, scale)
  text = spell(plans, 0)
  var lines = List<Line>()
  write_out(plans, [], edit lines)

  if lines.any(line => line.micros < 0) {
    expect repeats.parse(text) fails Error { reason: :negative_duration, .. }
    return :negative
  }

  var total: i128 = 0
  for line in lines { total += line.micros }
  if total > 1 << 60 {
    expect repeats.parse(text) fails Error { reason: :too_long, .. }
    return :too_long
  }

  routine = repeats.parse(text) catch error { panic("{text} was refused: {error}") }
  check_lookups(routine, lines)
  :accepted
}

test "a routine agrees with its written-out form" (seed: u32) {
  var rng = random.new(seed)
  for scale in [1, 1 << 52] { _ = check_routine(edit rng, scale) }
}

test "the random routines reach every outcome often" {
  var rng = random.new(1)
  outcomes = List.filled_by(1000, _ => check_routine(edit rng, 1 << 52))
  for outcome in Outcome.all { expect outcomes.count(seen => seen == outcome) >= 100 }
}
