// Checks what a step's name can have in it, with and without quotes. Most of that is about the
// words `per` and `between`.
import repeats { Error, parse }
import ./helpers { listing, refusal, steps, totals }

fn first_name(text: Str) -> Text? { parse(text).step(0)?.name }

test "a word can have apostrophes, underscores, hyphens and joiners inside it" {
  word = each("child's", "child’s", "sit_up", "jack-in-the-box", "نیم\u{200c}خیز", "ශ්\u{200d}රී")
  expect first_name("1s {word}") == word
}

test "a word that only starts with a keyword is a name" {
  name = each("percussion", "per's", "betweenness", "between's", "rounds")
  routine = parse("2x(1s a, 1s+1s {name})")
  expect routine.step_count == 4 and routine.step(3)?.name == name
}

test "a name that starts with a number and a unit is part of the duration, unless it's quoted" {
  expect parse("1m 5 second holds").duration == 65s and first_name("1m 5 second holds") == "holds"
  expect parse(`1m "5 second holds"`).duration == 1m
}

test "a quoted name is kept as it's written" (name: Text) {
  for kept in [name, " ", "  Two\n lines ", `a\n\`, "b between", "2x(1s a @ 5), /"] {
    text = "2x(1s \"{kept}\")"
    if kept.is_empty() {
      expect parse(text) fails Error { reason: :expected_name, .. }
    } else if not kept.has('"') {
      expect first_name(text) == kept
    }
  }
}

test "a quoted name can't contain a double quote" {
  expect parse(each(`1s "a""b"`, `1s "a\"b"`, `1s "a"b"`)) fails Error {
    reason: :expected_separator,
    ..,
  }
}

test "a per in the name of a step whose duration changes is refused" {
  expect parse("3x set(4x(30s+5s on per set))") fails Error { line: 1, column: 21, .. }
  expect parse("3x set(4x(30s+5s PER-set on))") fails Error { line: 1, column: 18, .. }
  expect parse("1x(30s+0s lunges per side)") fails Error { line: 1, column: 18, .. }
  expect totals("3x set(4x(30s+5s per set on))") == (12, 420s)
}

test "a name can have per in quotes, inside a word, or if the duration doesn't change" {
  expect totals(`3x(30s+5s "lunges per side")`) == (3, 105s)
  expect totals("3x(30s+5s upper percussion)") == (3, 105s)

  routine = parse("3x(30s lunges per side @ 8+1)")
  expect routine.duration == 90s
  expect routine.step(routine.step_count - 1) is some(last)
    and last.name == "lunges per side"
    and last.value == 10
}

test "a between that's joined to another word of a name is refused" {
  expect parse("3x(1m on, 10s rest between-rounds)") fails Error { line: 1, column: 20, .. }
  expect parse("3x(1m on, 10s rest in-between)") fails Error { line: 1, column: 23, .. }
  expect parse("10s rest_Between") fails Error { line: 1, column: 10, .. }
}

test "a between with an underscore after it is refused, though that joins no other word" {
  ending = each("between_", "between_ rounds", "Between__")
  expect parse("10s rest {ending}") fails Error { reason: :joined_between, line: 1, column: 10, .. }
}

test "a name can have between in quotes, or inside a word" {
  expect totals(`3x(1m on, 10s "rest between-rounds")`) == (6, 210s)
  expect totals(`3x set(1m on, 5s "rest between sets")`) == (6, 195s)
  expect listing(`1x(1s "dribble between cones", 2s "in-between")`)
    == "1s dribble between cones, 2s in-between"
  expect totals("3x(1m on, 10s betweenness)") == (6, 210s)
}

test "in between is refused at its b, as one word or two" {
  (text, column) = each(
    ("3x set(1m on, 30s rest inbetween sets)", 26),
    ("3x set(1m on, 30s rest IN between sets)", 27),
    ("10s InBetween_sets", 7),
  )

  expect refusal(text) is some(error) and (error.line, error.column) == (1, column)
}

test "a name can end with in if it's quoted or joined, or between doesn't come next" {
  name = each(`"breathe in"`, "check-in", "rest in_", "breathe in @ 5")
  expect totals("3x(1m on, 4s {name} between)") == (5, 188s)
  expect totals(`3x(1m on, 4s "inbetween")`) == (6, 192s)
  expect totals("3x(1m on, 4s breathe in)") == (6, 192s)
}

test "any other word before between is part of the name" {
  expect parse("3x set(1m on, 30s rest only between sets)").step(1)?.name == "rest only"
}

table Word    | text: Str {
  on          | "on"
  set         | "set"
  rest        | "休憩"
  per         | "per"
  upper       | "upper"
  percussion  | "percussion"
  possessive  | "per's"
  accented    | "per\u{301}"
  between     | "between"
  betweenness | "betweenness"
  inbetween   | "inbetween"
  inbetweener | "inbetweener"
  inward      | "in"
  begin       | "begin"
}

table Gap    | text: Str | joins: Bool {
  space      | " "       | false
  line_break | "\n\t"    | false
  hyphen     | "-"       | true
  underscore | "_"       | true
  several    | "__-"     | true
  trailing   | "_ "      | false
}

// A word of a name, and the gap before it. Each bit of `capitals` puts one letter in upper case.
data Piece { gap: Gap, word: Word, capitals: u8 }
type Name = List<Piece> where 1 <= it.size <= 5

fn spell(name: [Piece]) -> Text {
  var text = ""
  for index, piece in name {
    if index > 0 { text += piece.gap.text }
    for at, letter in piece.word.text.char_list() {
      text += if (piece.capitals >> (at % 8)) & 1 == 1 {
        "{letter}".upper_ascii()
      } else {
        "{letter}"
      }
    }
  }

  text
}

// Where the first keyword starts that the name can only have in quotes. If `is_rest`, then a space
// and `between` come next.
fn hidden_keyword(name: [Piece], has_change: Bool, is_rest: Bool) -> Int? {
  for index, piece in name {
    next_gap = name.get(index + 1)?.gap else Gap.space
    is_joined = (index > 0 and piece.gap.joins) or next_gap.joins or next_gap == :trailing
    end = spell(name[..=index]).size
    match piece.word {
      :per if has_change => return end - "per".size
      :between if is_joined => return end - "between".size
      :inbetween => return end - "between".size
      :inward if is_rest and index == name.size - 1 and not is_joined => return end + " ".size
      else => {}
    }
  }

  none
}

// A ^ marks the place for the step's duration and name.
const settings: List<Text> = [
  "3x set(2x(^))",
  "1x set(1x(^ @ 8+1 per set))",
  "2x set(1x(1s+1s a, ^ between))",
  "2x set(2x(1s a, ^ between rounds))",
  "2x set(2x(1s a, ^ @ 8 between))",
  "2x set(3x(1s a,\n(^ @ 8), 1s+1s b))",
]

const changes: List<Text> = ["", "+5s", " - 0s", "+0s per set", "+5s per set-1s PER round"]

fn check_name(name: [Piece], setting: Str, change: Str) {
  words = spell(name).words().list().map(word => "{word}")
  quoted = steps(setting.replace("^", "30s{change} \"{words.join(" ")}\""))

  // These would be read as the keywords that they are, and not as part of the name.
  is_change_open = change != "" and not change.contains("per")
  if is_change_open and words[0].lower_ascii() == "per" { return }
  if words.any(word => word.lower_ascii() == "between") { return }

  text = setting.replace("^", "30s{change} {spell(name)}")
  is_rest = setting.contains("^ between")
  if hidden_keyword(name, has_change: change != "", is_rest) is some(offset) {
    opening = "{setting.cut('^').0}30s{change} "
    expect (text, refusal(text)?.offset) == (text, some(opening.size + offset))
  } else {
    expect steps(text) == quoted
  }
}

test "a name means the same with or without quotes, unless it hides a keyword" (name: Name) {
  check_name(name, setting: "^", change: "")
  for setting in settings {
    for change in changes { check_name(name, setting, change) }
  }
}
