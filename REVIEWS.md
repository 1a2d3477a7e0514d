# Reviews

## 2027-01-09, at 6003812

Two small bugs. Nothing else that I tried gave a wrong total or lookup, or a panic.

### Bugs

**1. A rest that names a repeat further out silently loses its change.**
- Input: `3x set(1x(1m on, 30s+10s rest between sets))`.
- Right answer: rests of 30s and 40s, and 250s in all. README.md says that such a rest is "read as if it came after their brackets", and that's what `3x set(1x(1m on), 30s+10s rest between sets)` gives. The ticket also says that a named rest can change each round.
- What it did: rests of 30s and 30s, and 240s in all. Likewise `30s rest @ 5+1 between sets` stays at 5 there. And `4x set(1x(1m on, 10s-10s rest between sets))` is accepted with three rests of 10s, though it's refused as negative once the rest is moved out.
- NOTES.md says that such a change "has no effect", so it and README.md disagree, and a user who reads README.md isn't warned.

**2. A falling ladder can be refused for a step in a later round than its first negative one.** This only affects where the error points.
- Input: `for 1h(20s-10s on, 10s-10s rest between)`. It's the same with `within`.
- Right answer: `negative_duration` at the rest, in column 20. NOTES.md says that a ladder is refused "for a step in the first round that has a negative one". The rest is negative after round 3, and README.md counts it as part of that round.
- What it did: it pointed at `20s-10s on`, in column 8, which isn't negative until round 4.

### For the owner to decide

These keep to README.md and NOTES.md, but could hurt a user.

- **Should an outer name be accepted only because a timed repeat has one round?** `for 3m set(4x(30s on, 2m rest between sets))` is accepted, and lasts 2m with no rest. With `for 5m` it's refused. So changing a time can make the wording wrong. This goes with the open question in NOTES.md.
- **Should `per` in a name be refused when the value changes?** `3x set(4x(30s on per set @ 80+5))` gives steps named "on per set", whose value climbs each round and starts again in each set. The same slip with a changing duration is refused.
- **Should `between Rounds` mean a repeat named `Round`?** `3x Round(4x(30s on, 1m rest between Rounds))` rests 9 times, between the inner rounds, as it always has. But `between Round` is refused there, and the ticket wants a singular and a plural to agree.
- **Should `inbetween` be refused, as `in-between` is?** `3x set(1m on, 30s rest inbetween sets)` is an ordinary step, so it rests 3 times.
- **Should README.md warn of a name that starts with a number and a unit?** `1m 5 second holds` is one step of 65s, named "holds".
- **Is the cost of deeply nested timed repeats acceptable?** 140 KB of them, 64 deep, took 4.4 s. That's the rate that README.md gives, so 2 MB would take about a minute.

### What I tried

All of it went through a built caller, which isn't committed.

- 96,000 random nests of counted, `for` and `within` repeats, with changes, values, steps of no length and named rests, against a separate model that runs them round by round. Every step matched, by position and at its first and last microsecond, and the same texts were refused.
- 40,000 timed repeats built from a known count of up to 10^15 rounds, with times at the edges of the last step and rest.
- 20,000 rests that name an outer repeat, against the same rest moved out. Those that were accepted matched, and all of their changes had a `per`.
- The random nests and 100,000 damaged texts, against the version before named rests. Every text that it accepted gives the same routine now. The damaged texts' errors have the line and column that go with their offset.
- About 130 texts by hand: ordinary words that look like keywords or units, other scripts, line endings, and the limits on durations, values, steps and depth.
- 14 kinds of large text, of up to 3 MB, each at two sizes. Time grew in step with the size.
- What README.md calls proved, against the claims. I found no sentence that says more than they do.

## 2027-01-09, second review, at 34ed734

No new bug. The code hasn't changed since the review above, so its two bugs are still open.

For whoever fixes its bug 1, two more texts aren't read as they would be with the rest moved out:
- `3x set(1x(1m on, 30s+10s+5s per set rest between sets))` is accepted, and loses the `+10s`. Moved out, it's refused for having two changes.
- `1x set(for 1m(10s on, 5s+1s per set rest between sets))` is refused at the `+`, as NOTES.md says. Moved out, it's accepted.

### For the owner to decide

None of these breaks a rule in SPEC.md, README.md or NOTES.md, but each could hurt a user. The first three are the likeliest.

- **Should a range be refused, or README.md warn of it?** A coach's `3x(5m tempo @ 140-150)` is read as a fall, and gives the values 140, -10 and -160. `2x(1m on, 60s-90s rest between)` rests for 60s, but with `3x` it's refused as negative.
- **Should `in between` be refused, as `in-between` is, or mean `between`?** `3x set(1m on, 30s rest in between sets)` rests at the right times, but a timer shows a step named "rest in". Likewise `rest only between sets` is named "rest only".
- **Should a repeat that I've named `round` win over an inner one with no name?** `3x round(4x(30s+5s per round on))` climbs with the inner repeat, just as it would without `per round`. `3x round(4x(30s on, 2m rest between rounds))` rests 9 times, though it's refused if the inner repeat is named `rep`.
- **Should the message say where a value goes?** `3x set(1m on, 30s rest between sets @ 5)` is refused at the `@` with "a name with digits or punctuation needs quotes". Quotes don't help, since the cure is `30s rest @ 5 between sets`.
- **Should a name's first letter be taken as the count's `x`?** `3 sets(30s on)` is refused, but `3 Xylophone(30s on)` is accepted, as a repeat named "ylophone".
- **Should README.md give a higher figure for memory?** It gives about 500 bytes for each byte of text nested 64 deep, which someone may set a limit by. Many 8-deep nests of `1x(0s+0s a)`, inside 56 more `1x` repeats, took about 760.

### What I tried

I kept to what the review above doesn't list. The callers were separate projects that added the package with `stet add`, and aren't committed.

- 30,000 random nests with counts, times, changes and values of up to 2^60, in four builds: optimized, development, JavaScript and Wasm. All four gave the same totals, steps and errors, and did so too at 63, 64, 65 and 1,000 levels of brackets.
- Each of those written twice, put in brackets, and put in a `3x`. The totals were multiplied exactly, or the text was refused where they no longer fit.
- 60,000 timed repeats around such nests. The 26,831 that were accepted were compared with counted repeats of as many rounds, and of one more. None ran past its time or stopped a round too soon.
- Nearly every Unicode character at the start of a name, inside one, before a routine, and straight after `between`.
- 10 kinds of large text, at two sizes, in all four builds, with and without 10,000 lookups. Parsing grew in step with the size, and lookups stayed quick. I also measured the memory for 9 kinds.
- 200 tasks that each parse a routine 64 deep, and look up steps in one that they share.
- README.md's example as it's written, through `stet run` and `stet release`, and the demo.
- About 130 texts by hand, mostly as a coach might write them: ranges, other wordings of `per` and `between`, and other punctuation.

As the issue asked, I didn't check again what README.md calls proved.
