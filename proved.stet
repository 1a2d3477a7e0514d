// What a timer relies on, in terms of the public calls alone. This file is only here for its
// proofs.
import ./repeats { Origin, Routine }

// There's no gap or overlap between one step and the next.
pub proof fn steps_follow_on(routine: Routine, position: Int) {
  require 0 <= position < routine.step_count - 1
  claim routine.step(position) is some(step)
    and routine.step(position + 1) is some(next)
    and next.start.micros() == step.start.micros() + step.duration.micros()
}

// A timer never skips a step or cuts it short: it shows each one at every moment that it lasts.
pub proof fn step_is_shown_throughout(routine: Routine, position: Int, elapsed: Duration) {
  claim if routine.step(position) is some(step)
      and 0 <= elapsed.micros() - step.start.micros() < step.duration.micros() {
    routine.at(elapsed) is some(now) and now.step == step
  }
}

// Each time that a repeat runs, each of its rests between rounds occurs exactly one time fewer than
// the rounds. A rest is picked out by where it's written, so its name doesn't matter. This leaves
// out the rests in a `for` that's cut short.
pub proof fn rest_occurs_one_time_fewer(routine: Routine, origin: Origin) {
  claim if routine.rest(origin) is some(rest) {
    routine.origins().count_of(origin) == rest.rounds() - 1
  }
}

// `step` gives that rest at each of those positions: in round 1 at the first, in round 2 at the
// second and so on, and never in the last round.
pub proof fn rest_follows_each_round_in_turn(routine: Routine, origin: Origin, position: Int) {
  require 0 <= position < routine.step_count and routine.origins()[position] == origin

  spec earlier = routine.origins()[..position].count_of(origin)
  claim if routine.rest(origin) is some(rest) {
    routine.step(position) is some(step)
      and step.name == rest.name()
      and step.levels.last() is some(level)
      and step.levels == rest.around + [level]
      and level.round == earlier + 1
      and level.round < level.rounds
      and level.rounds == rest.rounds()
  }
}
