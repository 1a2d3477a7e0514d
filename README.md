# repeats

This is a Stet package for interval timers, light patterns, test cycles and practice drills. It parses a routine such as `3x(4x(30s on / 15s off), 2m rest)`, and tells you which step is running at any time, which round it's in, and how long is left. It never writes the repeats out, so a billion rounds take no more memory than two.

## Getting started

Add the package to your program with `stet add PATH local/repeats`, where PATH is this folder. It needs no permissions. Then parse a routine, and look up a step:

```stet
import local/repeats

fn main() {
  routine = repeats.parse("3x set(4x(30s on / 15s off), 2m rest between)")
  Console.print("{routine.step_count} steps in {routine.duration}")

  if routine.at(6m + 40s) is some(now) {
    Console.print("{now.step.name}, {now.step_remaining} left")
    for level in now.step.levels {
      Console.print("{level.name} {level.round} of {level.rounds}")
    }
  }
}
```

That prints:

```text
26 steps in 780s
on, 20s left
set 2 of 3
round 3 of 4
```

[demo/main.stet](demo/main.stet) is a longer example. Build it with `stet build demo/main.stet -o tmp/demo`, and run `tmp/demo`.

## The notation

| Write | What it means |
|-|-|
| `30s on`, `1m30s warm up`, `0.25s flash` | A step has a duration and a name. The units are `d`, `h`, `m`, `s`, `ms` and `us`, or words such as `min` and `seconds`. |
| `30s on / 15s off, 1m walk` | One thing follows another. `/` and `,` both mean "then". |
| `4x(30s on / 15s off)` | This repeat has four rounds. You can write `×` for `x`. Brackets with no count only group. |
| `3x(1m plank, 20s rest between)` | A step that's marked `between` is a rest, which follows every round but the last. |
| `3x set(1m plank, 2m rest between sets)` | A repeat can have a name of one word, which its rest can use. Otherwise its name is `round`. |
| `for 20m(1m jog, 90s walk)` | This runs rounds until its time is up, and cuts short the step that's running then. |
| `within 8h(50m hot, 25m cold)` | This runs as many whole rounds as fit in its time. |
| `5x(30s+5s on / 30s-5s off)` | A duration can climb or fall each round. Here `on` lasts 30s, 35s, 40s and so on. |
| `3x set(4x(30s+10s per set on))` | With `per`, it changes with the repeat that you name, and not with the nearest one. |
| `8x(1m scales @ 80+5)` | A step can have a value, such as a tempo or a brightness, which changes as a duration does. |
| `5m "zone 2"` | A name with digits or punctuation goes in quotes. |

**`m` always means minutes, and never metres, so `400m run` lasts 400 minutes.** Put a distance in a quoted name, as in `90s "400m run"`.

**There are no ranges.** `@ 150-140` is a fall, which gives 150, 10, -130 and so on, and `@ 140-150` is refused. A duration such as `60s-90s` is always a fall.

## The calls

| Call | What it does |
|-|-|
| `repeats.parse(text)` | It returns a `Routine`. Or it fails with an `Error`, which has a `reason`, `offset`, `line` and `column`, and prints as a message. |
| `routine.duration`, `routine.step_count` | These are the routine's total length and its number of steps. |
| `routine.step(position)` | It returns the `Step` at a position, counting from 0, or none outside the routine. |
| `routine.at(elapsed)` | It returns the running `step`, with `step_remaining` and `routine_remaining`. It returns none before 0, and once the routine is over. |

A `Step` has a `name`, `position`, `start`, `duration`, `value` and `levels`. There's a level for each repeat around the step, outermost first, with that repeat's `name`, the `round` that it's in and its number of `rounds`.

At the moment when one step ends, the next is running. So a step of `0s` has a position, but `at` never returns it.

## More about the notation

### Rests between rounds

Only `between` marks a rest between rounds. Rests go last in their repeat, and count as part of the round before them. A rest can change and have a value, which goes before `between`, as in `30s+10s rest @ 5 between sets`.

A bare `between` always means the nearest repeat. After it you can write `rounds`, or the name of that repeat, whether it's counted or timed, as in `2x pass(3x lap(1m run, 20s walk between laps), 5m cool between passes)`.

The name may stand as it is, or with `s` or `es` added. **No other plural is known,** so for a repeat called `rally`, write `between rally` and not `between rallies`. A word that fits no repeat is refused, and so is any further word after it.

A rest goes directly in the repeat that it names, and is refused if it names one further out, whatever the counts and times. So in place of `3x set(4x(30s on, 2m rest between sets))`, write `3x set(4x(30s on), 2m rest between sets)`.

`rest in between sets` is refused, so leave out the `in`. **Any other word before `between` is part of the step's name,** so `rest only between sets` is a step named "rest only".

### Changes and values

A duration or a value can have one change for each repeat around it, as in `3x set(4x(30s+5s-10s per set on))`. A `per` goes straight after its change. So a duration's comes before the step's name, and a value's comes after it, as in `30s on @ 80+5 per set`. A repeat's number of rounds can't change, and nor can its time.

A value is a whole number, and may be negative. A value above zero looks like a range, and is refused, if its first change has no `per` and is a fall larger than that value. Write a real fall like that with `per`, as in `@ 20-30 per round`.

### Timed repeats

`for` or `within`, and then a duration, stand in place of a count and its `x`, as in `within 8h cycle(50m hot, 25m cold)`. Counted and timed repeats can hold each other. The time counts from the repeat's own start, each time that it runs, and includes its rests. What follows starts as soon as its last step ends.

- **`for`** cuts short the step that's running when the time is up, at whatever depth. That step keeps its name and value, and its duration is the time that it really runs. No step starts after that, not even one of `0s`. A `for` never ends on a rest between rounds, its own or an inner repeat's. It leaves those out and ends early, so `for 3m(1m on, 30s rest between)` lasts 150s.
- **`within`** runs a round if it starts before the time is up and ends no later, not counting the rests after it. The first round that doesn't fit ends the repeat.

In a lookup, `rounds` is the number that begin. A repeat that's cut short by one further out still reports the number that it would have had.

A timed repeat is refused if its time is zero, if its rounds never take any time, or if it's a `within` whose first round doesn't fit. A duration inside it can't change `per` a repeat outside it, though a value can. It's also refused for whatever a counted repeat with as many rounds would be, even in the part that's cut off. So `for 95s(30s-5s on)` is accepted, but `for 2m(30s-5s on)` reaches a negative step.

### Names

A name in quotes is always just a name. So quote a step's name if it has the word `per` or `between` in it, as in `30s+5s "lunges per side"`, or if it's a rest whose name ends in `in`, as in `4s "breathe in" between`.

A word after `per` or `between` has to match a repeat's name, capitals and all. If it fits two repeats, it means the nearer one. Since a repeat with no name is a round too, "round" can be unclear in nested repeats, and is then refused. Give the inner one a name, and use the name that you mean, as in `3x round(4x rep(30s+5s per round on))`.

Two other wordings are easy to get wrong:

- A duration can have several terms, as in `1m90s`, so `1m 5 second holds` lasts 65s and is named "holds". For one minute, write `1m "5 second holds"`.
- A count takes the `x` that follows it, even in `3 Xylophone(30s on)`, which is a repeat named "ylophone".

[NOTES.md](NOTES.md) has the finer rules, such as just which names are refused and where an error points.

## Limits, speed and memory

A routine is refused if a duration would fall below zero in any round, or isn't a whole number of microseconds. It's also refused if it's longer than a Duration (about 36,000 years), if its number of steps or a value doesn't fit in an Int, if a repeat has no rounds, or if brackets go more than 64 deep.

A lookup does a binary search at each level. It took about 0.1 µs for the routine at the top of this page, and under 1 µs for three levels with 10^18 steps. A timed repeat's rounds are found by a binary search too, in about 3 µs. Its text is read once more for each timed repeat around it, so those nested 64 deep took up to about 30 µs for each byte.

Memory grows with the text, and not with the rounds. A list of short steps took about 50 bytes for each byte of text, and deep nests took up to about 550, or 2.8 GB for 5 MB. **`parse` sets no limit, so limit the size of text that you don't trust.**

## What's proved

**No text or lookup crashes your program.** `parse` always ends and never panics, and the same goes for a lookup at any position or time. This assumes that memory doesn't run out, and that your program has left enough stack for 64 levels of brackets.

**The other proofs start from what `parse` has read. That it reads your text correctly is only tested.** That includes giving each step and repeat the numbers and name that you wrote, which steps are rests and which repeat they belong to, how many rounds a timed repeat has, and where a `for` stops. "Written out" means the list of steps that you get by expanding what it has read, round by round ([src/written_out.stet](src/written_out.stet)).

- The total length and the number of steps are exactly those of the routine written out.
- No step has a negative duration.
- `step` and `at` give a step for every position or time inside the routine, and none outside it. It's the written-out step, with the same name, start, duration, value and round numbers. Both times remaining are exact.
- Steps follow each other with no gap or overlap, and `at` gives each one for as long as it lasts.
- Each time that a repeat runs, each of its rests between rounds happens once in every round but the last. For a rest anywhere inside a `for`, this is only tested.
- A `for` never runs past its time. That it doesn't stop too soon is only tested.
- A number with a unit, such as `1.5h`, is turned into microseconds with no rounding. That arithmetic refuses it only if it isn't a whole number of microseconds, or makes the duration too long.

The claims are in [repeats.stet](repeats.stet), [proved.stet](proved.stet), [src/cut.stet](src/cut.stet) and [src/quantities.stet](src/quantities.stet).

## What's only tested

These have tests, which `stet test --scripts` runs, but no proof.

- **That `parse` reads your text correctly.** Random routines are spelled in random ways ([tests/plan.tests](tests/plan.tests)), and compared with a model that writes them out ([tests/model.tests](tests/model.tests)). There are also examples for [spelling](tests/spelling.tests), [rests](tests/rests.tests), [changes](tests/changes.tests) and [values](tests/values.tests).
- **How many rounds a timed repeat has, and where it ends.** So it's only tested that a `within` keeps to its time, that a `for` lasts all of its time unless it would end on a rest, that a rest in a `for` occurs one time fewer than the rounds that begin, and which timed repeats are refused. The model runs random ones round by round against a clock, with times at and around the ends of steps. There are also huge ones ([tests/limits.tests](tests/limits.tests)) and examples ([tests/timed.tests](tests/timed.tests)).
- **That a valid routine is accepted, and a malformed text is refused.** The proofs would allow a parser that refused everything. A second model checks routines of up to 2^63 - 1 steps, just inside and just outside the limits on durations, values and totals ([tests/limits.tests](tests/limits.tests)).
- **Which uses of `per` and `between` are refused.** Random names are compared with the same names in quotes ([tests/step_names.tests](tests/step_names.tests)). `between rounds` is compared with a bare `between` in random repeats, and repeats with no name, inside one named `round`, with the same ones named ([tests/round.tests](tests/round.tests)).
- **Which repeat a name after `between` means, and which names are refused.** Singulars and plurals are tried in random repeats, and compared with a bare `between` in the repeat that they name ([tests/named_rests.tests](tests/named_rests.tests)).
- **Which values are refused as ranges.** Random pairs of numbers are compared with the same change written with `per` ([tests/values.tests](tests/values.tests)).
- **An error's reason, offset, line and column.** Every reason has examples ([tests/errors.tests](tests/errors.tests)), and the model checks which step is blamed in random falling ladders.
- **Speed and memory.** The proof that a call ends doesn't say how soon. The tests search routines that are far too long to write out, and [a script](test/large_texts.stet) parses texts of several megabytes.

`stet add` reports 5 loops that may not terminate, because their proofs need the package's claims. A program that says `must terminate` or `must not panic` can still call this package, and then proves what it needs of it ([test/strict_importer.sh](test/strict_importer.sh)).
