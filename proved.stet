// What a timer relies on, in terms of the public calls alone. This file is only here for its
// proofs.
import ./repeats { Routine }

// There's no gap or overlap between one step and the next.
pub proof fn steps_follow_on(routine: Routine, position: Int) {
  require 0 <= position < routine.step_count - 1
  claim routine.step(position) is some(step)
    and routine.step(position + 1) is some(next)
    and next.start.micros() == step.start.micros() + step.duration.micros()
}

// A timer never skips a step or cuts it short: it shows each one at every moment that it lasts.
pub proof fn step_is_shown_throughout(routine: Routine, position: Int, elapsed: Duration) {
  claim if routine.step(position) is some(step)
      and 0 <= elapsed.micros() - step.start.micros() < step.duration.micros() {
    routine.at(elapsed) is some(now) and now.step == step
  }
}
