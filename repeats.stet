// Routines that are written as repeats within repeats, such as 3x(4x(30s on / 15s off), 2m rest).
//
//     routine = repeats.parse("3x(4x(30s on / 15s off), 2m rest between)")
//     if routine.at(100s) is some(now) { Console.print("{now.step.name}: {now.step_remaining}") }
//
// A routine is never written out, so a billion rounds take no more memory than two.

pub module

// No text or lookup may crash the program that imports this, even by running out of stack. A
// `claim never panics` can't speak for the stack, so those below leave "deep recursion" to this
// line.
must not panic

import ./src/errors
import ./src/notation
import ./src/ramp
import ./src/sequence { Found, Sequence, has_no_negative, total_micros }

// Why a text was refused, and where.
pub type Error = errors.Error
pub type Reason = errors.Reason

// The round that one repeat is in. `round` goes from 1 to `rounds`, and `name` is the repeat's,
// which is "round" unless it was given another. A timed repeat's `rounds` are those that begin, or
// that would if no repeat further out cut it short.
pub type Level = ramp.Level

// A routine, kept folded.
pub type Routine { pub readonly duration: Duration, pub readonly step_count: Int, folded: Sequence }
  where folded.round_counts.is_empty()
  // The totals are exact.
  claim @step_count == @written_out().size
  claim @duration.micros() == total_micros(@written_out())
  // No step has a negative duration, in any round.
  claim has_no_negative(@written_out())

// One step of the routine as it would be written out.
pub data Step {
  name: Text,
  // How many steps, and how much time, come before this step.
  position: Int,
  start: Duration,
  duration: Duration,
  // The number after the step's @, as it stands in this round.
  value: Int?,
  // One for each repeat around the step, outermost first.
  levels: List<Level>,
}

// Where a routine stands at some moment.
pub data Progress { step: Step, step_remaining: Duration, routine_remaining: Duration }

// Parses a routine. README.md describes the notation.
pub fn parse(text: Str) -> Routine fails Error {
  claim terminates

  folded = notation.parse(text)
  extent = folded.extent()
  duration = to_duration(extent.micros.first) else panic("a sequence fits in a Duration")
  Routine { duration, step_count: extent.steps, folded }
}

// Returns the step at a position in `0..step_count`, and none for any other.
pub fn Routine.step(self, position: Int) -> Step? {
  claim terminates
  claim never panics except ["deep recursion"]
  claim (result is not none) == (0 <= position < @step_count)
  claim if result is some(step) { step.position == position and @has_step(step) }

  to_step(try @folded.find(:position(position)))
}

// Returns the step that's running once `elapsed` has passed, and the time remaining. A step has its
// first moment but not its last, so this is none from `duration` on, and before 0.
pub fn Routine.at(self, elapsed: Duration) -> Progress? {
  claim terminates
  claim never panics except ["deep recursion"]
  claim (result is not none) == (0s <= elapsed < @duration)
  claim if result is some(now) { @has_step(now.step) }

  // That step is running, and the time remaining is exact.
  claim if result is some(now) {
    now.step.start <= elapsed
      and now.step_remaining > 0s
      and elapsed.micros() + now.step_remaining.micros()
        == now.step.start.micros() + now.step.duration.micros()
      and elapsed.micros() + now.routine_remaining.micros() == @duration.micros()
  }

  step = to_step(try @folded.find(:micros(elapsed.micros())))
  step_remaining = step.duration - (elapsed - step.start)
  Progress { step, step_remaining, routine_remaining: @duration - elapsed }
}

fn to_step(take found: Found) -> Step {
  proved require 0 <= found.start.micros <= 1 << 60 and 0 <= found.micros <= 1 << 60
  proved require if found.value is some(value) { ramp.is_int(value) }
  claim never panics

  Step {
    name: found.name,
    position: found.start.steps,
    start: to_duration(found.start.micros) else panic("a step starts inside its routine"),
    duration: to_duration(found.micros) else panic("a step is no longer than its routine"),
    value: found.value.map(value => Int(value)),
    levels: found.levels,
  }
}

fn to_duration(micros: i128) -> Duration? { Duration.checked_from_micros(try Int.of(micros)) }

// The claims above are written in these terms, which are never compiled.

// One step of a written-out routine.
pub type Line = sequence.Line

// The routine with every repeat expanded.
pub spec fn Routine.written_out(self) -> List<Line> { @folded.written_out([]) }

// Where a step is written, and a rest between rounds that's written there.
pub type Origin = sequence.Origin
pub type Rest = sequence.Rest

// Where each step of the written-out routine comes from.
pub spec fn Routine.origins(self) -> List<Origin> {
  claim result.size == @step_count by { sequence.tracing_keeps_lines(@folded, []) }

  @folded.traced([]).map(step => step.origin)
}

// The rest between rounds that's written at `origin`, or none if there isn't one. It doesn't look
// inside a `for` that's cut short.
pub spec fn Routine.rest(self, origin: Origin) -> Rest? {
  claim if result is some(rest) { rest.is_between_rounds(origin, @origins(), @written_out()) } by {
    sequence.rest_is_between_rounds(@folded, origin)
  }

  @folded.rest(origin, [])
}

// Whether the written-out routine has just this step at its position, starting at its time.
pub spec fn Routine.has_step(self, step: Step) -> Bool {
  line = @written_out().get(step.position) else return false
  step.start.micros() == total_micros(@written_out()[..step.position])
    and step.name == line.name
    and step.duration.micros() == line.micros
    and step.value == line.value
    and step.levels == line.levels
}
