# Notes

## Rules that must always hold
1. The step that I look up, by position or by time, is the one that I'd find by writing the whole routine out, with the same round numbers.
2. At every moment of a routine exactly one step is running, and the time remaining counts down to its end.
3. A rest between rounds happens exactly one time fewer than the rounds. In a repeat that's cut short, only the rounds that begin count.
4. The total length and the number of steps are exact. A routine that's too large for that is refused, and never rounded or cut short to fit.
5. No step ever has a negative duration. A routine that would reach one is refused.
6. A routine is never written out, so a billion rounds take no more memory than two, and hardly more time. Nor is a timed repeat counted round by round, however long its time and however deep it's nested.
7. No text crashes or hangs my program. I get a routine, or I'm told what's wrong and where. A text has no size limit, so this holds while memory lasts.
8. A name in quotes is always just a name.
9. A timed repeat never runs past its time. A `for` lasts exactly its time, unless it would end on a rest between rounds.

## Other rules
- A duration's units are lower case, and go from largest to smallest, so `30s 15s on` is refused. `between`, `rounds`, `per` and a count's `x` can be in any case, and a repeat's name has to match exactly.
- Line breaks are only whitespace, and don't separate steps. The words of a name are joined by single spaces.
- Whitespace is ASCII, so a no-break space or a byte order mark outside quotes is refused.
- An unquoted step name is refused for the word `per` if the step's duration has a change, even of zero, and for the word `between` if it's joined to another word or has an underscore after it, in a repeat or not. A change in the step's value doesn't count, and a repeat's name may have either word.
- Those two words count in any case, and a hyphen or an underscore parts words as a space does. They're refused even in a repeat of one round, and the error points at the word's first letter.
- `inbetween` is refused wherever a joined `between` is. `between` is also refused straight after an unquoted name whose last word is `in`, with no hyphen or underscore on it, so `check-in between` and `breathe in @ 5 between` are accepted. Both count in any case, and the error points at the `b`.
- Where `between rounds` is refused for a round further out, a repeat is called round if it has no name, or is named `round` or `rounds` in any case. That holds even in a repeat of one round, and the error points at `between`.
- Where a word is refused for meaning a repeat with no name, the one that I named round has to be outside that repeat, and not only outside the step. That holds even in a repeat of one round, and the error points at the `per` or `between`.
- The `s` or `es` after a repeat's name is lower case, and either can follow any name. A repeat with no name is named `round`, so `between round` fits it. The word `rounds`, in any case, is never looked up as a name.
- The message for a rest that names a repeat further out says to move it out, and never offers a bare `between`, which would give different rests.
- A rest in brackets that only group is refused, and the error points at the step.
- A quoted name is kept as it's written. It can't be empty or contain a double quote.
- An empty routine, empty brackets and a trailing separator are refused.
- A change outside any repeat is refused, and so are two changes for the same repeat, as in `1m+30s+5s`, even if one is zero.
- A value that looks like a range is refused at its `-`, even in a repeat of one round, and even if the fall is written as in `140+-150`.
- If two repeats around a step have the same name, `per` means the nearer one.
- A rest between rounds is only checked in the rounds that it follows, so `3x(1m on, 10s-10s rest between)` is accepted.
- A timed repeat is refused at its `for` or `within` if its time is zero, if its rounds never take any time, or if it's a `within` whose first round doesn't fit. Rests count as time, so `for 1m(0s beep, 10s rest between)` is accepted.
- A change in a repeat's time is refused at its sign, even if it's zero. So is a change in a step's duration that's `per` a repeat outside a timed one that the step is in.
- A timed repeat is checked as the counted one with as many rounds would be, including the part that's cut off. But only what really runs counts toward the totals of what's around it.
- A timed repeat's first round is always checked, so a `within` whose first round both has a fault and doesn't fit is refused for that fault.
- A timed ladder is refused for a step in its earliest round that has a negative one, if that round begins, and a rest counts with the round before it. To see whether a round fits in a `within`, its steps are added up as they stand, even a negative one.
- Once the time is up, a negative rest can't win any back, so `for 190s(1m on, 10s-10s rest between)` has 3 rounds and is accepted.
- Each duration and change as it's written has to fit in a Duration, and each number after an `@` has to be less than 2^64 in size, even one that never takes effect.
- An error's line and column count from 1. A line ends at a line feed, and a column counts characters, so a tab is one.
- When a total is too long or has too many steps, the error points at the step or repeat that takes it past the limit. A routine with several faults is refused for just one.
