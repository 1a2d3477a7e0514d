# Reviews

## 2027-01-09, at 6003812

Two small bugs. Nothing else that I tried gave a wrong total or lookup, or a panic.

### Bugs

**1. A rest that names a repeat further out silently loses its change.**
- Input: `3x set(1x(1m on, 30s+10s rest between sets))`.
- Right answer: rests of 30s and 40s, and 250s in all. README.md says that such a rest is "read as if it came after their brackets", and that's what `3x set(1x(1m on), 30s+10s rest between sets)` gives. The ticket also says that a named rest can change each round.
- What it did: rests of 30s and 30s, and 240s in all. Likewise `30s rest @ 5+1 between sets` stays at 5 there. And `4x set(1x(1m on, 10s-10s rest between sets))` is accepted with three rests of 10s, though it's refused as negative once the rest is moved out.
- NOTES.md says that such a change "has no effect", so it and README.md disagree, and a user who reads README.md isn't warned.

**2. A falling ladder can be refused for a step in a later round than its first negative one.** This only affects where the error points.
- Input: `for 1h(20s-10s on, 10s-10s rest between)`. It's the same with `within`.
- Right answer: `negative_duration` at the rest, in column 20. NOTES.md says that a ladder is refused "for a step in the first round that has a negative one". The rest is negative after round 3, and README.md counts it as part of that round.
- What it did: it pointed at `20s-10s on`, in column 8, which isn't negative until round 4.

### For the owner to decide

These keep to README.md and NOTES.md, but could hurt a user.

- **Should an outer name be accepted only because a timed repeat has one round?** `for 3m set(4x(30s on, 2m rest between sets))` is accepted, and lasts 2m with no rest. With `for 5m` it's refused. So changing a time can make the wording wrong. This goes with the open question in NOTES.md.
- **Should `per` in a name be refused when the value changes?** `3x set(4x(30s on per set @ 80+5))` gives steps named "on per set", whose value climbs each round and starts again in each set. The same slip with a changing duration is refused.
- **Should `between Rounds` mean a repeat named `Round`?** `3x Round(4x(30s on, 1m rest between Rounds))` rests 9 times, between the inner rounds, as it always has. But `between Round` is refused there, and the ticket wants a singular and a plural to agree.
- **Should `inbetween` be refused, as `in-between` is?** `3x set(1m on, 30s rest inbetween sets)` is an ordinary step, so it rests 3 times.
- **Should README.md warn of a name that starts with a number and a unit?** `1m 5 second holds` is one step of 65s, named "holds".
- **Is the cost of deeply nested timed repeats acceptable?** 140 KB of them, 64 deep, took 4.4 s. That's the rate that README.md gives, so 2 MB would take about a minute.

### What I tried

All of it went through a built caller, which isn't committed.

- 96,000 random nests of counted, `for` and `within` repeats, with changes, values, steps of no length and named rests, against a separate model that runs them round by round. Every step matched, by position and at its first and last microsecond, and the same texts were refused.
- 40,000 timed repeats built from a known count of up to 10^15 rounds, with times at the edges of the last step and rest.
- 20,000 rests that name an outer repeat, against the same rest moved out. Those that were accepted matched, and all of their changes had a `per`.
- The random nests and 100,000 damaged texts, against the version before named rests. Every text that it accepted gives the same routine now. The damaged texts' errors have the line and column that go with their offset.
- About 130 texts by hand: ordinary words that look like keywords or units, other scripts, line endings, and the limits on durations, values, steps and depth.
- 14 kinds of large text, of up to 3 MB, each at two sizes. Time grew in step with the size.
- What README.md calls proved, against the claims. I found no sentence that says more than they do.
