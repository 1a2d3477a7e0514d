// Checks that a repeat which is named `round` is never passed over for one that has no name.
import ./helpers { refusal, steps, totals }

test "a word is refused if it would mean a repeat with no name, inside one named round" {
  (text, column) = each(
    ("3x round(4x(30s on, 2m rest between rounds))", 29),
    ("3x round(4x(30s on, 2m rest between round))", 29),
    ("3x Round(4x(30s on, 2m rest between Rounds))", 29),
    ("3x round(4x(30s+5s per round on))", 20),
    ("3x Rounds(4x(30s on @ 80+5 per round))", 28),
  )

  expect refusal(text) is some(error) and (error.line, error.column) == (1, column)
}

test "a repeat can be named round, if no word could mean another one with no name" {
  expect totals("3x round(4x(30s on), 2m rest between rounds)") == (14, 600s)
  expect totals("3x round(4x(30s on, 2m rest between))") == (21, 1440s)
  expect totals("3x round(4x round(30s on, 2m rest between rounds))") == (21, 1440s)
  expect totals("3x(4x round(30s on, 2m rest between rounds))") == (21, 1440s)
  expect totals("3x round(4x rep(30s+5s per round on))") == (12, 420s)
  expect totals("3x(4x(30s+5s per round on))") == (12, 450s)
}

table Title  | text: Str    | is_round: Bool {
  unnamed    | ""           | false
  round      | "round"      | true
  rounds     | "rounds"     | true
  capital    | "Round"      | true
  mixed      | "rOUNDS"     | true
  set        | "set"        | false
  round_trip | "round-trip" | false
}

type Titles = List<Title> where 1 <= it.size <= 4

// Opens a repeat for each title. Those with no name, inside one that's named round, get `stand_in`.
fn opening(titles: [Title], count: Str, stand_in: Str) -> Text {
  // The repeats that have closed by then have no say.
  var text = "2x round(1s a), "
  for depth, title in titles {
    is_in_round = titles[..depth].any(outer => outer.is_round)
    text += "{count} {if title == :unnamed and is_in_round { stand_in } else { title.text }}("
  }

  text
}

// The duration and value of each step, which don't depend on what the repeats are named. It's none
// if the text is refused.
fn outcome(text: Str) -> List<(Duration, Int?)>? {
  steps(text).map(step => (step.duration, step.value)) catch _ { none }
}

// A ^ marks the keyword, and a * the word after it.
const wordings: List<Text> = [
  "30s+5s ^per * on",
  "30s on @ 80-5 ^PER *",
  "30s on, 1m+5s ^per * rest between",
  "30s on, 1m rest ^between *",
  `30s on, 1m "rest" @ 5 ^Between *`,
]

const words: List<Text> = ["round", "rounds", "roundes", "Round", "Rounds", "rOUNDS", "set", "sets"]

test "a word is refused just where it matters that a repeat has no name" (titles: Titles) {
  for wording in wordings {
    for word in words {
      inside = wording.replace("^", "").replace("*", word) + ")".repeat(titles.size)
      as_round = outcome(opening(titles, "2x", "round") + inside)
      as_other = outcome(opening(titles, "2x", "other") + inside)
      if as_round is none or as_round == as_other {
        text = opening(titles, "2x", "") + inside
        expect (text, outcome(text)) == (text, as_round)
        continue
      }

      for count in ["1x", "2x", "for 5m", "within 5m"] {
        before = opening(titles, count, "")
        text = before + inside
        expect (text, refusal(text)?.offset) == (text, some(before.size + wording.cut('^').0.size))
      }
    }
  }
}
