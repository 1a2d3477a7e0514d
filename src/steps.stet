// Reads one step: its duration, its name and any value.
import scan { Scanner }
import ./errors { Error, error_at }
import ./names { eat_per, read_name }
import ./nest { Nest }
import ./quantities { Amount, eat_sign, read_duration, read_value }
import ./ramp { Ramp }
import ./sequence { Action }

// A step, and the byte offset at which it's written.
pub data WrittenStep { action: Action, offset: Size }

pub fn read_action(edit input: Scanner, nest: Nest) -> Action {
  micros =
    read_ramp(edit input, nest, (edit rest) => read_duration(edit rest).micros(), is_value: false)
  name = read_name(edit input, has_change: not micros.changes.is_empty())
  if not input.eat_token("@") { return Action { name, micros, value: none } }
  Action { name, micros, value: read_ramp(edit input, nest, read_value, is_value: true) }
}

// Reads an amount, and how it changes each round, as in 30s+5s-10s per set. The ramp's `changes`
// are only empty if none is written, not even one of zero.
fn read_ramp(
  edit input: Scanner,
  nest: Nest,
  read_amount: fn(edit Scanner) -> Amount fails Error,
  is_value: Bool,
) -> Ramp {
  claim input.remaining() <= old input.remaining()

  var ramp = Ramp { first: read_amount(edit input) }

  // In the ramp a change of zero looks like padding, so the repeats that have one are listed here.
  var zero_depths = List<Size>()
  while eat_sign(edit input) is some(sign) {
    sign_offset = input.offset() - 1
    if nest.repeats.is_empty() { fail error_at(input, sign_offset, :change_outside_repeat) }
    _ = input.skip_to_token()
    amount_offset = input.offset()
    amount = read_amount(edit input)
    per_depth = eat_per(edit input, nest)

    // As a fall, "@ 140-150" would silently give 140, -10 and -160. In 140+-150 the minus sign is
    // the amount's own.
    if is_value
        and ramp.changes.is_empty()
        and per_depth is none
        and 0 < ramp.first < -sign * amount {
      fail error_at(input, if sign < 0 { sign_offset } else { amount_offset }, :value_is_range)
    }

    depth = per_depth else (nest.repeats.size - 1)
    if not is_value and nest.has_timed_inside(depth) {
      fail error_at(input, sign_offset, :change_outside_time)
    }

    ramp.changes.grow_to(depth + 1, 0)
    if ramp.changes[depth] != 0 or zero_depths.has(depth) {
      fail error_at(input, sign_offset, :changes_twice)
    }

    if amount == 0 { zero_depths.push(depth) }
    ramp.changes[depth] = sign * amount
  }

  ramp
}
