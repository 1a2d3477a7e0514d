// Compares the package with a model on routines that are far too long to write out, and that end
// just inside or just outside each limit. The model adds up each step by itself, in big integers.
import big { Integer }
import random { Rng }
import repeats { Level, Reason, Routine, Step }
import ./plan {
  Amount, Block, Drill, Limit, Plan, is_hidden, pick, repeat_names, spell, step_names,
}

const most = Int.max_value()
const longest = 1 << 60

// Rounds `from` to `to` of a repeat.
data Span { name: Text, rounds: Int, from: Int, to: Int }

// A step, and the rounds that it runs in.
data Placed { drill: Drill, spans: List<Span> }

fn span_of(block: Block, from: Int, to: Int) -> Span {
  Span { name: block.name, rounds: block.rounds, from, to }
}

// The steps that run at least once in these rounds.
fn steps_in(plans: [Plan], spans: [Span]) -> List<Placed> {
  plans.flat_map(plan => match plan {
    :drill(drill) => {
      runs = runs_of(drill.is_between, spans)
      if runs.any(span => span.from > span.to) { [] } else { [Placed { drill, spans: runs }] }
    }
    :group(inner) => steps_in(inner, spans)
    :repeat(block) => steps_in(block.plans, spans + [span_of(block, 1, block.rounds)])
  })
}

fn runs_of(is_between: Bool, spans: [Span]) -> List<Span> {
  var runs = copy spans
  if is_between and edit runs.last() is some(span) { span.to = min(span.to, span.rounds - 1) }
  runs
}

// An amount in the round that `round_of` picks from each span, given the amount's change for it.
fn amount_in(amount: Amount, spans: [Span], round_of: fn(Span, Int) -> Int) -> Integer {
  var total = Integer.from_int(amount.first)
  for depth, change in amount.changes {
    total = total.add(Integer.from_int(change).mul_int(round_of(spans[depth], change) - 1))
  }

  total
}

fn lowest(amount: Amount, spans: [Span]) -> Integer {
  amount_in(amount, spans, (span, change) => if change < 0 { span.to } else { span.from })
}

fn highest(amount: Amount, spans: [Span]) -> Integer {
  amount_in(amount, spans, (span, change) => if change < 0 { span.from } else { span.to })
}

data Totals { steps: Integer, micros: Integer }

// A step's mean duration is halfway between its lowest and its highest.
fn totals(steps: [Placed]) -> Totals {
  var count = Integer.from_int(0), micros = Integer.from_int(0)
  for step in steps {
    var times = Integer.from_int(1)
    for span in step.spans { times = times.mul_int(span.to - span.from + 1) }
    ends = lowest(step.drill.micros, step.spans).add(highest(step.drill.micros, step.spans))
    count = count.add(times)
    micros = micros.add(times.mul(ends).shr(1))
  }

  Totals { steps: count, micros }
}

fn is_negative(step: Placed) -> Bool { lowest(step.drill.micros, step.spans).negative }

fn is_out_of_range(step: Placed) -> Bool {
  step.drill.value is some(value)
    and (lowest(value, step.spans).to_int() is none or highest(value, step.spans).to_int() is none)
}

// Every reason that there is to refuse a routine. The spec doesn't say which one is reported.
fn faults_of(steps: [Placed]) -> List<Reason> {
  var faults = List<Reason>()
  if steps.any(is_negative) { faults.push(:negative_duration) }
  if steps.any(is_out_of_range) { faults.push(:value_out_of_range) }
  if totals(steps).steps.to_int() is none { faults.push(:too_many_steps) }
  micros = totals(steps.filter(step => not is_negative(step))).micros
  if micros.sub_int(longest).sign() > 0 { faults.push(:too_long) }
  faults
}

fn int(number: Integer) -> Int {
  number.to_int() else panic("an accepted routine's numbers fit")
}

data Drawn { step: Step, is_between: Bool }

// Picks one step in one of its rounds, and adds up the `earlier` steps. It's none for a rest in the
// last round.
fn draw_step(edit rng: Rng, plans: [Plan], spans: [Span], earlier: [Placed]) -> Drawn? {
  index = rng.below(plans.size)
  before = earlier + steps_in(plans[..index], spans)
  match plans[index] {
    :group(inner) => draw_step(edit rng, inner, spans, before)
    :repeat(block) => {
      any_round = 1 + rng.below(block.rounds)
      round = pick(edit rng, [1, any_round, max(block.rounds - 1, 1), block.rounds])
      done = steps_in(block.plans, spans + [span_of(block, 1, round - 1)])
      draw_step(edit rng, block.plans, spans + [span_of(block, round, round)], before + done)
    }
    :drill(drill) => {
      if steps_in([:drill(drill)], spans).is_empty() { return none }
      start = totals(before)
      step = Step {
        name: drill.name,
        position: int(start.steps),
        start: int(start.micros) * 1us,
        duration: int(lowest(drill.micros, spans)) * 1us,
        value: drill.value.map(value => int(lowest(value, spans))),
        levels: spans.map(span => Level { name: span.name, round: span.from, rounds: span.rounds }),
      }

      Drawn { step, is_between: drill.is_between }
    }
  }
}

// A number from 0 to 2^bits - 1, whose length in bits is as likely to be short as long.
fn draw_size(edit rng: Rng, bits: Int) -> Int {
  ones = most >> (63 - rng.between(1, bits))
  if rng.chance(0.2) { ones } else { rng.below(ones) }
}

// What to add to a limit, so as to stop short of it, reach it or just pass it.
fn draw_excess(edit rng: Rng) -> Int { pick(edit rng, [-1, 0, 0, 0, 1]) }

// Changes that move an amount by less than about 2^bits, unless they never take effect.
fn draw_changes(edit rng: Rng, spans: [Span], bits: Int) -> Amount {
  names = spans.map(span => span.name)
  changes = List.filled_by(spans.size, depth => {
    if is_hidden(names, depth) or rng.chance(0.5) { return 0 }
    size = draw_size(edit rng, bits) / max(spans[depth].to - 1, 1)
    if rng.chance(0.02) { 1 } else if rng.chance(0.5) { size } else { -size }
  })

  Amount { first: 0, changes }
}

// A step whose duration falls to about zero, and whose value reaches about one end of an Int.
fn draw_drill(edit rng: Rng, spans: [Span], is_between: Bool) -> Plan {
  runs = runs_of(is_between, spans)
  var micros = draw_changes(edit rng, runs, if rng.chance(0.1) { 60 } else { 16 })
  fall = lowest(micros, runs).neg().sub_int(draw_excess(edit rng))
  micros.first = (fall.to_int() else longest).clamp(0, longest)

  var value = draw_changes(edit rng, runs, 63)
  first = if rng.chance(0.5) {
    highest(value, runs).neg().add_int(most).add_int(draw_excess(edit rng))
  } else {
    lowest(value, runs).neg().add_int(Int.min_value()).sub_int(draw_excess(edit rng))
  }

  value.first = first.to_int() else 0
  name = pick(edit rng, step_names)
  :drill(Drill { name, micros, value: if rng.chance(0.5) { value } else { none }, is_between })
}

fn draw_plans(edit rng: Rng, spans: [Span]) -> List<Plan> {
  List.filled_by(1 + rng.below(2), _ => {
    if spans.size == 5 or rng.chance(0.5) { return draw_drill(edit rng, spans, false) }
    rounds = max(draw_size(edit rng, pick(edit rng, [1, 2, 20, 20, 63])), 1)
    var block = Block { name: pick(edit rng, repeat_names), rounds, plans: [] }
    inside = spans + [span_of(block, 1, rounds)]
    block.plans = draw_plans(edit rng, inside)
    if rng.chance(0.5) { block.plans.push(draw_drill(edit rng, inside, true)) }
    :repeat(block)
  })
}

fn filler(micros: Int, depth: Size) -> Plan {
  amount = Amount { first: micros, changes: List.filled(depth, 0) }
  :drill(Drill { name: "rest", micros: amount, value: none, is_between: false })
}

// Sometimes adds as much time, or as many steps, as there's about room for.
fn fill_to_limits(edit rng: Rng, edit plans: List<Plan>) {
  time = totals(steps_in(plans, [])).micros.neg().add_int(longest + draw_excess(edit rng))
  if rng.chance(0.5) and time.to_int() is some(micros) and 0 <= micros <= longest {
    plans.insert(rng.below(plans.size + 1), filler(micros, 0))
  }

  steps = totals(steps_in(plans, [])).steps.neg().add_int(most).add_int(draw_excess(edit rng))
  if rng.chance(0.5) and steps.to_int() is some(rounds) and rounds >= 1 {
    block = Block { name: "round", rounds, plans: [filler(0, 1)] }
    plans.insert(rng.below(plans.size + 1), :repeat(block))
  }
}

fn check_lookups(edit rng: Rng, routine: Routine, plans: [Plan]) {
  whole = totals(steps_in(plans, []))
  expect routine.step_count == int(whole.steps) and routine.duration.micros() == int(whole.micros)

  for _ in 0..10 {
    step = draw_step(edit rng, plans, [], [])?.step else continue
    expect routine.step(step.position) == step
    if step.duration > 0s {
      expect routine.at(step.start)?.step == step
      expect routine.at(step.start + step.duration - 1us)?.step == step
    }
  }
}

// Checks a random routine, and returns the reasons to refuse it.
fn check_routine(edit rng: Rng) -> List<Reason> {
  var plans = draw_plans(edit rng, [])
  fill_to_limits(edit rng, edit plans)
  text = spell(plans, edit rng)
  faults = faults_of(steps_in(plans, []))
  routine = repeats.parse(text) catch error {
    if not faults.has(error.reason) { panic("{text} was wrongly refused: {error}") }
    return faults
  }

  expect faults == []
  check_lookups(edit rng, routine, plans)
  faults
}

test "a huge routine is exact up to each limit, and refused past it" (seed: u32) {
  var rng = random.new(seed)
  for _ in 0..10 { _ = check_routine(edit rng) }
}

test "the huge routines are often accepted, and often refused for each reason alone" {
  var rng = random.new(1)
  outcomes = List.filled_by(3000, _ => check_routine(edit rng))
  expect outcomes.count(faults => faults.is_empty()) >= 500

  reasons: List<Reason> = [:negative_duration, :value_out_of_range, :too_many_steps, :too_long]
  for reason in reasons { expect outcomes.count(faults => faults == [reason]) >= 25 }
}

fn parse_timed(edit rng: Rng, block: Block, limit: Limit) -> Routine {
  repeats.parse(spell([:repeat(Block { ..block, limit })], edit rng))
}

// Draws a huge repeat and one of its steps, and sets times that are up during that step and as its
// round ends. Returns the number of that round, or 0 if the draw was of no use.
fn check_timed(edit rng: Rng) -> Int {
  some(:repeat(whole)) = draw_plans(edit rng, []).first() else return 0
  if not faults_of(steps_in([:repeat(whole)], [])).is_empty() { return 0 }
  drawn = draw_step(edit rng, [:repeat(whole)], [], []) else return 0
  var step = drawn.step
  if step.duration == 0s { return 0 }

  rounds = step.levels[0].round
  step.levels[0].rounds = rounds
  step.duration = pick(edit rng, [1us, step.duration])
  end = step.start + step.duration
  cut = parse_timed(edit rng, whole, Limit { is_within: false, micros: end.micros() })
  if drawn.is_between {
    expect cut.step_count == step.position and cut.duration == step.start
    return rounds
  }

  expect cut.step_count == step.position + 1 and cut.duration == end
  expect cut.step(step.position) == step and cut.at(end - 1us)?.step == step

  counted: List<Plan> = [:repeat(Block { ..whole, rounds })]
  micros = int(totals(steps_in(counted, [])).micros)
  check_lookups(edit rng, parse_timed(edit rng, whole, Limit { is_within: true, micros }), counted)
  rounds
}

test "a huge timed repeat stops just where its time is up" (seed: u32) {
  var rng = random.new(seed)
  for _ in 0..30 { _ = check_timed(edit rng) }
}

test "the huge timed repeats often have too many rounds to write out" {
  var rng = random.new(1)
  expect List.filled_by(10_000, _ => check_timed(edit rng)).count(rounds => rounds > 1 << 20) >= 25
}
