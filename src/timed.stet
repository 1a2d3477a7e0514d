// Reads a timed repeat's time, and works out how many rounds it has by a binary search.
import scan { Scanner }
import ./errors { error_at }
import ./names { eat_keyword }
import ./quantities { eat_sign, is_at_number, read_duration }
import ./ramp { Ramp, first_round_below_zero }
import ./sequence { RoundCount, Sequence }
import ./steps { WrittenStep }

// What stands in place of a count, as in "for 20m" or "within 8h", and the byte offset at which
// it's written. Only a `within` needs its last round to be whole.
pub data TimeLimit { time: Duration, needs_whole_rounds: Bool, offset: Size }

// How long the parts of one round take. They only change with the repeat at `depth`.
data Round { depth: Size, body: Ramp, rests: [WrittenStep], all_rests: Ramp }

// Consumes a phrase such as "for 20m" or "within 8h", if one comes next.
pub fn eat_time_limit(edit input: Scanner) -> TimeLimit? {
  if is_at_number(edit input) { return none }
  offset = input.offset()
  needs_whole_rounds = eat_keyword(edit input, "within")
  if not (needs_whole_rounds or eat_keyword(edit input, "for")) { return none }
  time = read_duration(edit input)
  if eat_sign(edit input) is not none { fail error_at(input, input.offset() - 1, :time_changes) }
  if time == 0s { fail error_at(input, offset, :no_time) }
  TimeLimit { time, needs_whole_rounds, offset }
}

// Counts the rounds of the repeat at `depth`, given its body as it's built for one round, and its
// rests between rounds. `input` is only used to place an error.
pub fn TimeLimit.count_rounds(
  self,
  input: Scanner,
  depth: Size,
  body: Sequence,
  rests: [WrittenStep],
) -> RoundCount {
  var all_rests = Ramp {}
  for rest in rests {
    all_rests = all_rests.plus(rest.action.micros) else fail error_at(input, @offset, :too_long)
  }

  round = Round { depth, body: body.extent().micros, rests, all_rests }
  if @needs_whole_rounds and round.body.first > @time.micros() {
    fail error_at(input, @offset, :round_does_not_fit)
  }

  // Up to `high`, each round starts and ends no sooner than the one before.
  var low: RoundCount = 1, high = @check_ladder(input, body, round)
  while low < high {
    middle = high - (high - low) / 2
    if @has_time_for(round, middle) == true { low = middle } else { high = middle - 1 }
  }

  // No time is long enough for that many rounds, if any of them takes a microsecond.
  if low == Int.max_value() { fail error_at(input, @offset, :rounds_take_no_time) }
  low
}

// A falling ladder is refused for a step in its earliest round that has a negative one, and a rest
// counts with the round before it. This returns that round, or the largest Int if there's none, and
// the count stops there so that no later round is blamed.
//
// A step in the body is then refused as the repeat is built, if the count reaches its round. A rest
// wouldn't be, since none follows the last round, so it's refused here.
fn TimeLimit.check_ladder(self, input: Scanner, body: Sequence, round: Round) -> Int {
  var earliest = body.first_negative_round(round.depth) catch TooDeep(_) {
    fail error_at(input, @offset, :too_deep)
  }

  var rest_offset: Size? = none
  for rest in round.rests {
    micros = rest.action.micros
    negative = first_round_below_zero(micros.first, micros.change(round.depth))
    if negative < earliest {
      earliest = negative
      rest_offset = rest.offset
    }
  }

  // The rest only happens if there's another round after it.
  if rest_offset is some(offset) and @has_time_for(round, earliest + 1) == true {
    fail error_at(input, offset, :negative_duration)
  }

  earliest
}

// Whether a round after the first runs. It's none if the time until then overflows.
fn TimeLimit.has_time_for(self, round: Round, number: Int) -> Bool? {
  require number >= 2

  time = i128(@time.micros())
  var clock = try round.total(round.body, number - 1)
  clock = try clock.checked_add(try round.total(round.all_rests, number - 2))

  // The rests just before it go one at a time, since a negative one can't win back time that's up.
  for rest in round.rests {
    if clock >= time { return false }
    clock = try clock.checked_add(try round.length(rest.action.micros, number - 1))
  }

  if clock >= time { return false }
  not @needs_whole_rounds or (try clock.checked_add(try round.length(round.body, number))) <= time
}

// How long a part takes in the first `count` rounds together.
fn Round.total(self, part: Ramp, count: Int) -> i128? { part.sum(@depth, count)?.first }

// How long a part takes in one round.
fn Round.length(self, part: Ramp, number: Int) -> i128? {
  part.first.checked_add(try part.change(@depth).checked_mul(i128(number) - 1))
}
