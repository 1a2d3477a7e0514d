// A routine as its writer means it, and the many ways to spell one. This shares no code with the
// package.
import random { Rng }

// `changes` has one amount for each repeat around the step.
pub data Amount { first: Int, changes: List<Int> }
pub data Drill { name: Text, micros: Amount, value: Amount?, is_between: Bool }

// A block that has a `limit` is written with that in place of its `rounds`.
pub data Block { name: Text, rounds: Int, plans: List<Plan>, limit: Limit? = none }
pub data Limit { is_within: Bool, micros: Int }
pub type Plan = drill(Drill) | group(List<Plan>) | repeat(Block)

// Few enough that nested repeats often share one. A repeat called "round" may be left unnamed.
pub const repeat_names: List<Text> = [
  "round", "round", "Rounds", "set", "Set", "per", "x", "mi-série", "for",
]

const plain_names: List<Text> = [
  "on", "rest", "sit up", "x", "s", "push-ups", "休憩", "perch", "for time", "within",
]

const quoted_names: List<Text> = ["zone 2", "per set", "in between", " a\n b ", "2x(1s a @ 5), /"]
pub const step_names: List<Text> = plain_names + quoted_names

const units: List<(Int, Text)> = [
  (86_400_000_000, "d day days"),
  (3_600_000_000, "h hr hrs hour hours"),
  (60_000_000, "m min mins minute minutes"),
  (1_000_000, "s sec secs second seconds"),
  (1000, "ms"),
  (1, "us"),
]

pub fn pick<T: Copy>(edit rng: Rng, items: [T]) -> T { items[rng.below(items.size)] }

// Whether `per` can't name the repeat at `depth`, because a nearer one has the same name.
pub fn is_hidden(names: [Text], depth: Int) -> Bool { names[depth + 1..].has(names[depth]) }

fn is_round(name: Str) -> Bool { name.lower_ascii() is "round" | "rounds" }

// Whether a rest in these repeats can be marked `between rounds`, and not only `between`.
fn can_say_rounds(names: [Text]) -> Bool {
  are_rounds = names.map(name => is_round(name))
  are_rounds.last() == true or not are_rounds.has(true)
}

// Returns one of the texts that mean these plans.
pub fn spell(plans: [Plan], edit rng: Rng) -> Text {
  var writer = Writer { rng: random.new(rng.next()) }
  writer.write_plans(plans, [])
  writer.write("")
  writer.text
}

// `fixed` counts the repeats outside the nearest timed one. Inside a repeat that's written with the
// name round, no word could mean one with no name, so each repeat there `needs_name`.
type Writer { rng: Rng, text: Text = "", fixed: Int = 0, needs_name: Bool = false }

// Writes a token, with or without whitespace before it.
fn Writer.write(edit self, token: Str) {
  if @rng.chance(0.5) { @write_apart(token) } else { @text += token }
}

fn Writer.write_apart(edit self, token: Str) {
  @text += "{@one_of([" ", " ", "  ", "\n", "\t", "\r\n "])}{token}"
}

fn Writer.one_of(edit self, choices: [Text]) -> Text { pick(edit @rng, choices) }

fn Writer.zeros(edit self) -> Text { "0".repeat(pick(edit @rng, [0, 0, 0, 1, 25])) }

// `names` has the names of the repeats around the plans, outermost first.
fn Writer.write_plans(edit self, plans: [Plan], names: [Text]) {
  for index, plan in plans {
    if index > 0 { @write(@one_of([",", "/"])) }
    match plan {
      :drill(drill) => @write_drill(drill, names)
      :group(inner) => @write_in_brackets(inner, names)
      :repeat(block) => {
        name = if block.name != "round" or @needs_name or @rng.chance(0.2) {
          block.name
        } else {
          ""
        }

        outer_fixed = @fixed
        outer_needs_name = @needs_name
        if is_round(name) { @needs_name = true }
        if block.limit is some(limit) {
          @fixed = names.size
          @write_limit(limit)
          if not name.is_empty() { @write_apart(name) }
        } else {
          @write("{@zeros()}{block.rounds}")
          @write(@one_of(["x", "X", "×"]))
          @write(name)
        }

        @write_in_brackets(block.plans, names + [block.name])
        @fixed = outer_fixed
        @needs_name = outer_needs_name
      }
    }
  }
}

fn Writer.write_limit(edit self, limit: Limit) {
  @write(if limit.is_within { @one_of(["within", "WITHIN"]) } else { @one_of(["for", "For"]) })
  @write_duration(limit.micros)
}

fn Writer.write_in_brackets(edit self, plans: [Plan], names: [Text]) {
  @write("(")
  @write_plans(plans, names)
  @write(")")
}

type Quantity = duration | value

fn Writer.write_drill(edit self, drill: Drill, names: [Text]) {
  @write_amount(drill.micros, :duration, names)
  if quoted_names.has(drill.name) or @rng.chance(0.2) {
    @write("\"{drill.name}\"")
  } else {
    for word in drill.name.words() { @write_apart(word) }
  }

  if drill.value is some(value) {
    @write("@")
    @write_amount(value, :value, names)
  }

  if drill.is_between {
    @write_apart(@one_of(["between", "Between", "BETWEEN"]))
    if can_say_rounds(names) and @rng.chance(0.3) {
      @write_apart(@one_of(["rounds", "Rounds"]))
    } else if names.last() is some(name) and @rng.chance(0.5) {
      @write_apart(name + @one_of(["", "s", "es"]))
    }
  }
}

// The changes go in any order, and one of zero is sometimes written too, if it's allowed.
fn Writer.write_amount(edit self, amount: Amount, quantity: Quantity, names: [Text]) {
  @write_number(amount.first, quantity)
  var depths = List.filled_by(names.size, depth => depth)
  @rng.shuffle(edit depths)
  var is_first = true
  for depth in depths {
    change = amount.changes[depth]
    is_barred = is_hidden(names, depth) or (quantity == :duration and depth < @fixed)
    if change == 0 and (is_barred or @rng.chance(0.9)) { continue }

    // A value's change may itself be negative, as in 80+-5 or 80--5.
    is_minus = match quantity {
      :duration => change < 0
      :value => change != Int.min_value() and @rng.chance(0.5)
    }

    @write(if is_minus { "-" } else { "+" })
    @write_number(if is_minus { -change } else { change }, quantity)
    is_like_range = quantity == :value and is_first and 0 < amount.first < -i128(change)
    is_first = false
    if depth < names.size - 1 or is_like_range or @rng.chance(0.3) {
      @write_apart(@one_of(["per", "Per", "PER"]))
      @write_apart(names[depth])
    }
  }
}

fn Writer.write_number(edit self, number: Int, quantity: Quantity) {
  match quantity {
    :duration => @write_duration(number)
    :value => @write("{if number < 0 { "-" } else { "" }}{@zeros()}{"{number}".trim_prefix("-")}")
  }
}

// Shares the time out among some of the units, any of which may have a fraction.
fn Writer.write_duration(edit self, micros: Int) {
  var left = micros
  for (unit, words) in units {
    if unit > 1 and @rng.chance(0.5) { continue }
    term = pick(edit @rng, [left, left - left % unit, left - left % 1000, left / 2])
    part = if unit == 1 { left } else { term }
    fraction = decimal_fraction(part % unit, unit) else continue
    decimals = fraction + @zeros()
    @write("{@zeros()}{part / unit}{if decimals.is_empty() { "" } else { "." }}{decimals}")
    @write(pick(edit @rng, words.words().list()))
    left -= part
    if left == 0 { return }
  }
}

// The digits of `part / unit` after the point, by long division. It's none if they never end.
fn decimal_fraction(part: Int, unit: Int) -> Text? {
  var digits = "", remainder = part
  while remainder != 0 {
    if digits.size == 20 { return none }
    digits += "{remainder * 10 / unit}"
    remainder = remainder * 10 % unit
  }

  digits
}
