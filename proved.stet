// What a timer relies on, in terms of the public calls alone. This file is only here for its
// proofs.
import ./repeats { Line, Routine }
import ./src/sequence { has_no_negative, total_micros }

// There's no gap or overlap between one step and the next.
pub proof fn steps_follow_on(routine: Routine, position: Int) {
  require 0 <= position < routine.step_count - 1
  claim routine.step(position) is some(step)
    and routine.step(position + 1) is some(next)
    and next.start.micros() == step.start.micros() + step.duration.micros()
}

// A timer never skips a step or cuts it short: it shows each one at every moment that it lasts.
pub proof fn step_is_shown_throughout(routine: Routine, position: Int, elapsed: Duration) {
  claim if routine.step(position) is some(step)
      and 0 <= elapsed.micros() - step.start.micros() < step.duration.micros() {
    routine.at(elapsed) is some(now) and now.step == step
  }

  lines = routine.written_out()
  if 0 <= position < lines.size {
    ends_before(lines, position, lines.size)
    if routine.at(elapsed) is some(now) and now.step.position != position {
      ends_before(lines, min(position, now.step.position), max(position, now.step.position))
    }
  }
}

proof fn ends_before(lines: [Line], earlier: Int, later: Int) {
  require has_no_negative(lines) and 0 <= earlier < later <= lines.size
  claim 0 <= total_micros(lines[..earlier])
  claim total_micros(lines[..earlier]) + lines[earlier].micros <= total_micros(lines[..later])
}
