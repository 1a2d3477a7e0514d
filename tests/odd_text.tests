// Gives the parser text that nobody meant to write.
import random
import repeats

const sample =
  `5m "zone 2" , 3x set( 4x ( 1m 30.5s + 5s - 1s per set on @ 80 + 5 / 0s é ) , 2m rest between )`

const timed_sample =
  `2x set( within 9m lap( for 100s ( 30s - 1s on @ 8 + 1 per set , 5s é between ) , 1s + 1s b ) )`

const pieces: List<Text> = [
  "",
  "(",
  ")",
  ",",
  "+",
  "-",
  "@",
  ".",
  `"`,
  "x",
  "×",
  "é",
  "\n",
  "\u{0}",
  "per",
  "between",
  "for",
  "within",
  "1us",
  "0",
  "0s",
  "1x",
  "2x",
  "4294967296x",
  "9223372036854775807x",
  "9223372036854775807",
  "-9223372036854775808",
  "1152921504606846976us",
]

test "a damaged routine is refused at a place in its text, or can be searched" (seed: u32) {
  var rng = random.new(seed)
  original = each(sample, timed_sample)
  for _ in 0..100 {
    var words = original.words().list()
    for _ in 0..=rng.below(3) {
      words[rng.below(words.size)] = pieces[rng.below(pieces.size)]
    }

    text = words.join(" ")
    routine = repeats.parse(text) catch error {
      expect text.slice(0, error.offset) is not none
      continue
    }

    expect routine.step(routine.step_count - 1) is some(last)
      and last.start + last.duration == routine.duration
    expect (routine.at(routine.duration / 2) is none) == (routine.duration == 0s)
  }
}
