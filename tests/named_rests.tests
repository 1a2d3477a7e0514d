// Checks rests that name their repeat, as in "2m rest between sets". What "round" and "rounds" mean
// is checked in round.tests.
import repeats { Error, Level, Reason, parse }
import ./helpers { error_after, refusal, steps, totals }

test "a rest can name its repeat" {
  mark = each("between sets", "between set", "BETWEEN sets")
  text = "3x set(4x(30s on, 15s off between), 2m rest {mark})"
  expect totals(text) == (23, 735s)
  expect parse(text).at(170s) is some(now)
    and now.step.name == "rest"
    and now.step.levels == [Level { name: "set", round: 1, rounds: 3 }]
    and now.step_remaining == 115s
}

test "each of two nested repeats can be named by its own rest" {
  text = "2x pass(3x lap(1m run, 20s walk between laps), 5m cool between passes)"
  expect totals(text) == (11, 740s)
  expect parse(text).step(5) is some(step) and step.name == "cool" and step.start == 220s
}

test "a rest can name a timed repeat" {
  cycle = "200s cycle(1m hot, 30s vent between cycles)"
  expect totals("for {cycle}") == (5, 200s) and totals("within {cycle}") == (3, 150s)
  expect parse("for {cycle}").step(4) is some(last)
    and last.name == "hot"
    and last.duration == 20s
    and last.levels == [Level { name: "cycle", round: 3, rounds: 3 }]
}

test "a word that fits two repeats means the nearer one" {
  (outer, inner) = each(("set", "set"), ("sets", "set"), ("set", "sets"))
  expect totals("2x {outer}(3x {inner}(10s on, 5s off between sets))") == (10, 80s)
}

expect totals("1x set(30s on, 1m rest between sets)") == (1, 30s)

test "a rest that names its repeat can change, and have a value" {
  text = "3x set(1m on, 30s+10s rest @ 5 between sets, 5s ready between)"
  expect totals(text) == (7, 260s)
  expect parse(text).step(4) is some(step)
    and step.name == "rest"
    and step.duration == 40s
    and step.value == 5
}

test "a word that fits no repeat, or follows the name, is refused where it's written" {
  (text, column) = each(
    ("3x set(1m on, 30s rest between laps)", 32),
    ("3x set(1m on, 30s rest between Sets)", 32),
    ("3x(1m on, 30s rest between sets)", 28),
    ("3x set(1m on, 30s rest between sets only)", 37),
  )

  expect refusal(text) is some(error)
    and (error.reason, error.line, error.column) == (:words_after_between, 1, column)
}

expect parse("3x(1s a, 2s b between sets)") fails Error {
  reason: :words_after_between,
  offset: 22,
  ..,
}

test "the only plurals are a lower case s and es" {
  (name, word) = each(
    ("rally", "rallies"),
    ("SET", "SETS"),
    ("sets", "set"),
    ("set", "setss"),
    ("set", "sete"),
    ("set", "set's"),
    ("set", "sets-only"),
    ("set", "subsets"),
  )

  expect parse("3x {name}(1m on, 30s rest between {word})") fails Error {
    reason: :words_after_between,
    ..,
  }

  expect steps("3x {name}(1m on, 30s rest between {name}{each("", "s", "es")})")
    == steps("3x {name}(1m on, 30s rest between)")
}

test "a rest that names a repeat further out is refused, whatever the counts and times" {
  (text, column) = each(
    ("3x set(4x(30s on, 2m rest between sets))", 35),
    ("3x set(1x(1m on, 30s+10s rest between sets))", 39),
    ("for 3m set(4x(30s on, 2m rest between sets))", 39),
    ("for 5m set(4x(30s on, 2m rest between sets))", 39),
    ("1x set(4x(30s on, 2m rest between sets))", 35),
  )

  expect refusal(text) is some(error)
    and (error.reason, error.line, error.column) == (:repeat_is_further_out, 1, column)

  expect totals("3x set(4x(30s on), 2m rest between sets)") == (14, 600s)
  expect totals("3x set(1x(1m on), 30s+10s rest between sets)") == (5, 250s)
}

test "the message for that says to move the rest out, and doesn't offer a bare between" {
  expect refusal("3x set(4x(30s on, 2m rest between sets))") is some(error)
    and "{error}".contains("move this rest out")
    and not "{error}".contains("between")
}

// Each name is listed with the words that fit it.
table Name | text: Str | words: Str {
  unnamed  | ""        | "round roundes"
  set      | "set"     | "set sets setes"
  sets     | "sets"    | "sets setss setses"
  capital  | "Set"     | "Set Sets Setes"
  pas      | "pas"     | "pas pass pases"
  pass     | "pass"    | "pass passs passes"
  between  | "between" | "between betweens betweenes"
}

// A ^ stands for a time that has room for the repeats inside.
table Count | text: Str {
  one       | "1x"
  two       | "2x"
  three     | "3x"
  cut       | "for 25s"
  whole     | "within ^"
}

// One of the repeats around a rest.
data Layer { count: Count, name: Name }
type Layers = List<Layer> where 1 <= it.size <= 4

// Nests the layers, and ends the one at `depth` with a rest.
fn nest(layers: [Layer], depth: Int, rest: Str) -> Text {
  var text = "4s on", room = 15s
  for index, layer in reverse layers {
    ending = if index == depth { ", {rest}" } else { "" }
    count = layer.count.text.replace("^", "{room}")
    text = "{count} {layer.name.text}(1s go, {text}{ending})"
    room *= 4
  }

  text
}

test "a rest is accepted just in the nearest repeat that its word fits" (layers: Layers) {
  rest = "3s+1s rest @ 5+1 between"
  for word in Name.all.flat_map(name => name.words.words().list()) {
    // The rest goes in each layer in turn, and can only name that one or one around it.
    for depth in 0..layers.size {
      text = nest(layers, depth, "{rest} {word}")
      before = "{text.cut_text(rest).0}{rest} "
      named = layers[..=depth].find_last_where(layer => layer.name.words.words().has(word))
      if named == depth {
        expect steps(text) == steps(nest(layers, depth, rest))
      } else {
        reason: Reason = if named is none { :words_after_between } else { :repeat_is_further_out }
        expect (text, refusal(text)) == (text, some(error_after(before, reason)))
      }
    }
  }
}

test "wherever a rest is accepted, it follows each round of its repeat but the last, once" {
  names = ["set", "lap", "rep"]
  counts = [each(1..=3), each(1..=3), each(1..=3)]
  depth = each(0..3)
  opening = List.filled_by(3, level => "{counts[level]}x {names[level]}(").join("")
  text = "{opening}1s on, 1s rest between {names[depth]}s)))"
  if refusal(text) is not none { return }

  var expected = List<Int>(), runs = 1
  for count in counts[..depth] { runs *= count }
  for _ in 0..runs {
    expected += List.filled_by(counts[depth] - 1, index => index + 1)
  }

  rests = steps(text).filter(step => step.name == "rest")
  expect rests.map(rest => rest.levels[depth].round) == expected
}
