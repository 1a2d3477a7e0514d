// Checks which repeat "round" means, after `per` or `between`, and what `between rounds` means.
import repeats { Error, parse }
import ./helpers { refusal, steps, totals }

test "a repeat with no name is named round" {
  expect totals("3x(1m on, 30s rest between round)") == (5, 4m)
  expect parse("3x set(1m on, 30s rest between round)") fails Error { column: 32, .. }
}

test "between rounds means the nearest repeat if that's the round, or none is" {
  expect totals("3x(4x(30s on, 1m rest between rounds))") == (21, 900s)
  expect totals("3x set(4x rep(30s on, 1m rest between rounds))") == (21, 900s)
  expect totals("3x set(1m on, 30s rest between rounds)") == (5, 4m)
}

test "between rounds is refused if the round is a repeat further out" {
  expect parse("3x(4x rep(30s on, 1m rest between rounds))") fails Error { line: 1, column: 27, .. }
  expect parse("2x Rounds(2x set(1x rep(30s on, 1m rest between rounds)))") fails Error {
    line: 1,
    column: 41,
    ..,
  }

  expect totals("3x(4x rep(30s on, 1m rest between))") == (21, 900s)
  expect totals("3x(4x rep(30s on), 1m rest between rounds)") == (14, 480s)
}

test "the message for that offers both cures, since the writer may have meant either repeat" {
  expect refusal("3x(4x rep(30s on, 1m rest between rounds))") is some(error)
    and "{error}"
      == `line 1, column 27: this repeat isn't the round: write just "between", or move the rest out`
}

test "a word is refused if it would mean a repeat with no name, inside one named round" {
  (text, column) = each(
    ("3x round(4x(30s on, 2m rest between rounds))", 29),
    ("3x round(4x(30s on, 2m rest between round))", 29),
    ("3x Round(4x(30s on, 2m rest between Rounds))", 29),
    ("3x round(4x(30s+5s per round on))", 20),
    ("3x Rounds(4x(30s on @ 80+5 per round))", 28),
  )

  expect refusal(text) is some(error) and (error.line, error.column) == (1, column)
}

test "a repeat can be named round, if no word could mean another one with no name" {
  expect totals("3x round(4x(30s on), 2m rest between rounds)") == (14, 600s)
  expect totals("3x round(4x(30s on, 2m rest between))") == (21, 1440s)
  expect totals("3x round(4x round(30s on, 2m rest between rounds))") == (21, 1440s)
  expect totals("3x(4x round(30s on, 2m rest between rounds))") == (21, 1440s)
  expect totals("3x round(4x rep(30s+5s per round on))") == (12, 420s)
  expect totals("3x(4x(30s+5s per round on))") == (12, 450s)
}

// What's written between a count and its bracket.
table Title  | text: Str    | is_named_round: Bool {
  unnamed    | ""           | false
  round      | "round"      | true
  rounds     | "rounds"     | true
  capital    | "Round"      | true
  mixed      | "rOUNDS"     | true
  set        | "set"        | false
  around     | "around"     | false
  round_trip | "round-trip" | false
  between    | "between"    | false
}

// One of the repeats around a rest. `is_grouped` puts it in brackets that only group.
data Layer { title: Title, rounds: Count, is_grouped: Bool }
type Count = Int where 1 <= it <= 3
type Layers = List<Layer> where 1 <= it.size <= 4

// Returns the text before and after a rest that ends the last of these repeats.
fn around_rest(layers: [Layer]) -> (Text, Text) {
  // The repeats that have closed by then have no say.
  var opening = "2x(1s a), ", closing = ""
  for layer in layers {
    opening += "{if layer.is_grouped { "(" } else { "" }}{layer.rounds}x {layer.title.text}("
    closing += if layer.is_grouped { "))" } else { ")" }
  }

  (opening + "2x(1s b), 2x lap(1s c), ", closing)
}

test "if a routine has rounds, a rest between rounds falls between nothing else" (layers: Layers) {
  (opening, closing) = around_rest(layers)
  before = opening + each("1m rest ", `1m "rest"`, "1m rest @ 5\n")
  bare = steps("{before}between{closing}")

  // A bare `between` follows every round but the last of the nearest repeat.
  nearest = layers[layers.size - 1]
  var rest_count = nearest.rounds - 1
  for layer in layers[..layers.size - 1] { rest_count *= layer.rounds }
  expect bare.count(step => step.name == "rest") == rest_count

  text = "{before}{each("between rounds", "Between\n ROUNDS")}{closing}"
  has_named_round = layers.any(layer => layer.title.is_named_round)
  has_round = has_named_round or layers.any(layer => layer.title == :unnamed)
  is_the_round = nearest.title.is_named_round or (nearest.title == :unnamed and not has_named_round)
  if is_the_round or not has_round {
    expect steps(text) == bare
  } else {
    expect (text, refusal(text)?.offset) == (text, some(before.size))
  }
}

type Titles = List<Title> where 1 <= it.size <= 4

// Opens a repeat for each title. Those with no name, inside one that's named round, get `stand_in`.
fn opening(titles: [Title], count: Str, stand_in: Str) -> Text {
  // The repeats that have closed by then have no say.
  var text = "2x round(1s a), "
  for depth, title in titles {
    is_in_round = titles[..depth].any(outer => outer.is_named_round)
    text += "{count} {if title == :unnamed and is_in_round { stand_in } else { title.text }}("
  }

  text
}

// The duration and value of each step, which don't depend on what the repeats are named. It's none
// if the text is refused.
fn outcome(text: Str) -> List<(Duration, Int?)>? {
  steps(text).map(step => (step.duration, step.value)) catch _ { none }
}

// A ^ marks the keyword, and a * the word after it.
const wordings: List<Text> = [
  "30s+5s ^per * on",
  "30s on @ 80-5 ^PER *",
  "30s on, 1m+5s ^per * rest between",
  "30s on, 1m rest ^between *",
  `30s on, 1m "rest" @ 5 ^Between *`,
]

const words: List<Text> = ["round", "rounds", "roundes", "Round", "Rounds", "rOUNDS", "set", "sets"]

test "a word is refused just where it matters that a repeat has no name" (titles: Titles) {
  for wording in wordings {
    for word in words {
      inside = wording.replace("^", "").replace("*", word) + ")".repeat(titles.size)
      as_round = outcome(opening(titles, "2x", "round") + inside)
      as_other = outcome(opening(titles, "2x", "other") + inside)
      if as_round is none or as_round == as_other {
        text = opening(titles, "2x", "") + inside
        expect (text, outcome(text)) == (text, as_round)
        continue
      }

      for count in ["1x", "2x", "for 5m", "within 5m"] {
        before = opening(titles, count, "")
        text = before + inside
        expect (text, refusal(text)?.offset) == (text, some(before.size + wording.cut('^').0.size))
      }
    }
  }
}
