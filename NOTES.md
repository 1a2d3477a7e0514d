# Notes

## Open questions
- **Does `/` mark a rest as between rounds?** SPEC.md doesn't say what the mark is. Here `/` and `,` both just mean "then", and the mark is the word `between`. So the spec's example has 27 steps, lasts 15 minutes and ends with a rest.
- **Which values climb or fall?** Here a step's duration does, and so does a whole number that a step may carry, such as a tempo. Each changes by a fixed amount per round. The number of rounds in a repeat doesn't change.
- **Is "the time remaining" the step's or the routine's?** A lookup gives both.
- **Should a likely slip in a name be refused?** Here `10s rest between-rounds` and `30s+5s on per set` are plain steps named "rest between-rounds" and "on per set", and `1h 400m repeats` lasts 7h40m. Refusing the first two would make names such as "lunges per side" need quotes. For the last, a term could have to be less than the unit before it, which would also refuse `1m90s`.
- **Should there be a limit on a text's size?** Here there's none, so rule 7 only holds while memory lasts. README.md says how much a text can take.

## Rules that must always hold
1. The step that I look up, by position or by time, is the one that I'd find by writing the whole routine out, with the same round numbers.
2. At every moment of a routine exactly one step is running, and the time remaining counts down to its end.
3. A rest between rounds happens exactly one time fewer than the rounds.
4. The total length and the number of steps are exact. A routine that's too large for that is refused, and never rounded or cut short.
5. No step ever has a negative duration. A routine that would reach one is refused.
6. A routine is never written out, so a billion rounds take no more memory than two, and hardly more time.
7. No text crashes or hangs my program. I get a routine, or I'm told what's wrong and where.

## Other rules
- A duration's units are lower case, and go from largest to smallest, so `30s 15s on` is refused. `between`, `rounds`, `per` and a count's `x` can be in any case, and a repeat's name has to match exactly.
- Line breaks are only whitespace, and don't separate steps. The words of a name are joined by single spaces.
- Whitespace is ASCII, so a no-break space or a byte order mark outside quotes is refused.
- An unquoted step name is refused for the word `per` if the step's duration has a change, even of zero, and for the word `between` if it's joined to another word, in a repeat or not. A change in the step's value doesn't count, and a repeat's name may have either word.
- Those two words count in any case, and a hyphen or an underscore parts words as a space does. The error points at the word's first letter.
- Where `between rounds` is refused for a round further out, a repeat is called round if it has no name, or is named `round` or `rounds` in any case. The error points at `between`.
- A quoted name is kept as it's written. It can't be empty or contain a double quote.
- An empty routine, empty brackets and a trailing separator are refused.
- A change outside any repeat is refused, and so are two changes for the same repeat, as in `1m+30s+5s`, even if one is zero.
- If two repeats around a step have the same name, `per` means the nearer one.
- A rest between rounds is only checked in the rounds that it follows, so `3x(1m on, 10s-10s rest between)` is accepted.
- Each duration and change as it's written has to fit in a Duration, and each number after an `@` has to be less than 2^64 in size, even one that never takes effect.
- An error's line and column count from 1. A line ends at a line feed, and a column counts characters, so a tab is one.
- When a total is too long or has too many steps, the error points at the step or repeat that takes it past the limit. A routine with several faults is refused for just one.
