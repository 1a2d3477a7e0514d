# Notes

## Rules that must always hold
1. The step that I look up, by position or by time, is the one that I'd find by writing the whole routine out, with the same round numbers.
2. At every moment of a routine exactly one step is running, and the time remaining counts down to its end.
3. A rest between rounds happens exactly one time fewer than the rounds. In a repeat that's cut short, only the rounds that begin count.
4. The total length and the number of steps are exact. A routine that's too large for that is refused, and never rounded or cut short to fit.
5. No step ever has a negative duration. A routine that would reach one is refused.
6. A routine is never written out, so a billion rounds take no more memory than two, and hardly more time. Nor is a timed repeat counted round by round, however long its time and however deep it's nested.
7. No text crashes or hangs my program. I get a routine, or I'm told what's wrong and where. A text has no size limit, so this holds while memory lasts.
8. A name in quotes is always just a name.
9. A timed repeat never runs past its time. A `for` lasts exactly its time, unless it would end on a rest between rounds.

## Other rules
These add to what SPEC.md and README.md say.

### Spelling
- A duration's units are lower case, and go from largest to smallest, so `30s 15s on` is refused. The `s` or `es` after a repeat's name is lower case too, and either can follow any name. `for`, `within`, `per`, `between`, `rounds` and a count's `x` can be in any case.
- Whitespace is ASCII, so a no-break space or a byte order mark outside quotes is refused. A line break is only whitespace, and doesn't separate steps.
- The words of a name are joined by single spaces. A quoted name is kept as it's written, and can't be empty or contain a double quote.
- An empty routine, empty brackets and a trailing separator are refused.

### Keywords in names
- A repeat's name may have any keyword in it. A step's unquoted name is refused for these, in any case, and whether it's in a repeat of many rounds, of one or in none. A hyphen or an underscore parts words as a space does, and the error points at the first letter of `per` or `between`.
  - It has the word `per`, and the step's duration has a change, even of zero. A change in its value doesn't count.
  - It has `inbetween`, or a `between` that's joined to another word or has an underscore after it.
  - Its last word is `in`, with no hyphen or underscore on it, and `between` comes straight after. So `check-in between`, `rest in_ between` and `breathe in @ 5 between` are accepted.

### Repeats called round
- A repeat is called round if it has no name, or was given the name `round` or `rounds` in any case. After `between`, the word `rounds` is never looked up as a name, though `round` is. There are two refusals, which hold even in a repeat of one round, and point at the `per` or `between`.
  - `between rounds` is refused if the nearest repeat isn't called round and one further out is.
  - A word is refused if it would mean a repeat with no name, and one that was given the name round is outside that repeat, and not only outside the step.

### Rests, changes and numbers
- A rest has to be directly in a repeat that has another step, so one in brackets that only group is refused. The error points at the step, even if it names its repeat.
- A rest that names a repeat further out is refused at the name. The message says to move it out, and never offers a bare `between`, which would give different rests. The one for `between rounds` offers both, since the writer may have meant either repeat.
- A rest is only checked in the rounds that it follows, so `3x(1m on, 10s-10s rest between)` is accepted.
- A change is refused at its sign, even if it's zero, if it's outside any repeat, if it's the second for the same repeat, if it's in a repeat's time, or if it's in a duration and `per` a repeat outside a timed one that the step is in.
- A value that looks like a range is refused at its `-`, even in a repeat of one round, and even if the fall is written as in `140+-150`.
- Each duration and change as it's written has to fit in a Duration, and each number after an `@` has to be less than 2^64 in size, even one that never takes effect.

### Timed repeats
- A timed repeat is refused at its `for` or `within` if the fault is a time of zero, rounds that take no time, or a first round that doesn't fit. Rests count as time, so `for 1m(0s beep, 10s rest between)` is accepted.
- Its first round is always checked, so a `within` whose first round both has a fault and doesn't fit is refused for that fault.
- Only what really runs counts toward the totals of what's around it, and not the part that's cut off.
- A timed ladder is refused for a step in its earliest round that has a negative one, if that round begins, and a rest counts with the round before it. To see whether a round fits in a `within`, its steps are added up as they stand, even a negative one. But once the time is up, a negative rest can't win any back, so `for 190s(1m on, 10s-10s rest between)` has 3 rounds and is accepted.

### Errors
- An error's line and column count from 1. A line ends at a line feed, and a column counts characters, so a tab is one.
- When a total is too long or has too many steps, the error points at the step or repeat that takes it past the limit. A routine with several faults is refused for just one.
