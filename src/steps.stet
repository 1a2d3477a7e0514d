// Reads one step: its duration, its name and any value.
import scan { Scanner }
import ./errors { error_at }
import ./names { read_name }
import ./nest { Nest }
import ./quantities { Amount, eat_sign, read_duration, read_value }
import ./ramp { Ramp }
import ./references { eat_per }
import ./sequence { Action }

// A step, and the byte offset at which it's written.
pub data WrittenStep { action: Action, offset: Size }

// Which of a step's two numbers is being read.
type Quantity = duration | value

// What each round of the repeat at `depth` adds, as in "+5s" or "-10s per set".
data Change {
  amount: Amount,
  depth: Size,
  has_per: Bool,
  sign_offset: Size,
  // Where the minus sign is, if it's a fall. In 140+-150 that's the amount's own.
  minus_offset: Size?,
}

pub fn read_action(edit input: Scanner, nest: Nest) -> Action {
  micros = read_ramp(edit input, nest, :duration)
  name = read_name(edit input, has_change: not micros.changes.is_empty())
  if not input.eat_token("@") { return Action { name, micros, value: none } }
  Action { name, micros, value: read_ramp(edit input, nest, :value) }
}

// Reads an amount, and how it changes each round, as in 30s+5s-10s per set. The ramp's `changes`
// are only empty if none is written, not even one of zero.
fn read_ramp(edit input: Scanner, nest: Nest, quantity: Quantity) -> Ramp {
  claim input.remaining() <= old input.remaining()

  var ramp = Ramp { first: read_amount(edit input, quantity) }

  // The ramp can't say which repeats have a change, since one of zero looks like padding there.
  var changed_depths = List<Size>()
  while eat_change(edit input, nest, quantity) is some(change) {
    match quantity {
      :duration => refuse_change_outside_time(input, nest, change)
      :value => if changed_depths.is_empty() { refuse_range(input, ramp.first, change) }
    }

    if changed_depths.has(change.depth) { fail error_at(input, change.sign_offset, :changes_twice) }
    changed_depths.push(change.depth)
    ramp.changes.grow_to(change.depth + 1, 0)
    ramp.changes[change.depth] = change.amount
  }

  ramp
}

fn read_amount(edit input: Scanner, quantity: Quantity) -> Amount {
  match quantity {
    :duration => read_duration(edit input).micros()
    :value => read_value(edit input)
  }
}

// Consumes a change, if one comes next. Without a `per`, it's for the nearest repeat.
fn eat_change(edit input: Scanner, nest: Nest, quantity: Quantity) -> Change? {
  // An importer that says `must terminate` needs this to see that a step's changes come to an end.
  claim if succeeds and result is not none { input.remaining() < old input.remaining() }

  sign = try eat_sign(edit input)
  sign_offset = input.offset() - 1
  if nest.repeats.is_empty() { fail error_at(input, sign_offset, :change_outside_repeat) }

  _ = input.skip_to_token()
  amount_offset = input.offset()
  amount = sign * read_amount(edit input, quantity)
  per_depth = eat_per(edit input, nest)
  Change {
    amount,
    depth: per_depth else (nest.repeats.size - 1),
    has_per: per_depth is not none,
    sign_offset,
    minus_offset: if amount >= 0 { none } else if sign < 0 { sign_offset } else { amount_offset },
  }
}

// A timed repeat is counted once, so its durations have to be the same each time that it runs.
fn refuse_change_outside_time(input: Scanner, nest: Nest, change: Change) {
  if nest.has_timed_inside(change.depth) {
    fail error_at(input, change.sign_offset, :change_outside_time)
  }
}

// Refuses a value whose first change makes it look like a range. As a fall, "@ 140-150" would
// silently give 140, -10 and -160.
fn refuse_range(input: Scanner, first: i128, change: Change) {
  minus_offset = change.minus_offset else return
  falls_past_zero = 0 < first < -change.amount
  if falls_past_zero and not change.has_per { fail error_at(input, minus_offset, :value_is_range) }
}
