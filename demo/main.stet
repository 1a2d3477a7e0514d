// A program that uses the package. It lists a workout, shows what a timer would display, looks far
// into a routine that's too long to write out, and reports one that's refused.
import repeats { Routine, Step }
import time { format_duration }

fn describe(step: Step) -> Text {
  rounds = step.levels.map(level => "{level.name} {level.round}/{level.rounds}, ").join("")
  value = if step.value is some(number) { " at {number}" } else { "" }
  "{rounds}{step.name}{value}"
}

fn print_totals(title: Str, routine: Routine) {
  Console.print(
    "{title}: {routine.step_count.with_commas()} steps in {format_duration(routine.duration)}"
  )
}

fn print_steps(routine: Routine) {
  var position = 0
  while routine.step(position) is some(step) {
    start = format_duration(step.start).pad_start(7)
    Console.print("{start}  {describe(step)} for {step.duration}")
    position += 1
  }
}

// A real timer would call this on each tick, with `Clock.monotonic() - started`.
fn print_timer(routine: Routine, elapsed: Duration) {
  display = match routine.at(elapsed) {
    some(now) => "{describe(now.step)}, {now.step_remaining} left"
    none => "done"
  }

  Console.print("After {format_duration(elapsed)}: {display}")
}

fn main() {
  workout = repeats.parse("2x set(3x(30s+10s on / 15s off between), 2m rest between)")
  print_totals("Workout", workout)
  print_steps(workout)
  for elapsed in [50s, 3m, 7m] { print_timer(workout, elapsed) }

  lamp = repeats.parse("3650x day(86400000x blink(400us lit @ 4000-1 per day / 600us dark))")
  print_totals("\nLamp test", lamp)
  print_timer(lamp, 50_000h + 100us)

  _ = repeats.parse("5x(1m plank, 30s-10s rest)") catch error {
    Console.print("\nRefused: {error}")
  }
}
