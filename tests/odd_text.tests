// Gives the parser text that nobody meant to write.
import random
import repeats

const sample =
  `5m "zone 2" , 3x set( 4x ( 1m 30.5s + 5s - 1s per set on @ 80 + 5 / 0s é ) , 2m rest between )`

const pieces: List<Text> = [
  "",
  "(",
  ")",
  ",",
  "+",
  "-",
  "@",
  ".",
  `"`,
  "x",
  "×",
  "é",
  "\n",
  "\u{0}",
  "per",
  "between",
  "0",
  "0s",
  "1x",
  "2x",
  "4294967296x",
  "9223372036854775807x",
  "9223372036854775807",
  "-9223372036854775808",
  "1152921504606846976us",
]

test "a damaged routine is refused at a place in its text, or can be searched" (seed: u32) {
  var rng = random.new(seed)
  for _ in 0..100 {
    var words = sample.words().list()
    for _ in 0..=rng.below(3) {
      words[rng.below(words.size)] = pieces[rng.below(pieces.size)]
    }

    text = words.join(" ")
    routine = repeats.parse(text) catch error {
      expect text.slice(0, error.offset) is not none
      continue
    }

    expect routine.step(routine.step_count - 1) is some(last)
      and last.start + last.duration == routine.duration
    expect (routine.at(routine.duration / 2) is none) == (routine.duration == 0s)
  }
}
