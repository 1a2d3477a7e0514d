// Works out how many rounds a timed repeat has, by a binary search.
import ./errors { Reason }
import ./ramp { Ramp }
import ./sequence { RoundCount, Sequence }

// What stands in place of a count, as in "for 20m" or "within 8h". Only a `within` needs its
// last round to be whole.
pub data TimeLimit { time: Duration, needs_whole_rounds: Bool }

// How long the parts of one round take. They only change with the repeat at `depth`.
data Round { depth: Size, body: Ramp, rests: [Ramp], all_rests: Ramp }

// Counts the rounds of the repeat at `depth`, given its body as it's built for one round, and the
// durations of its rests between rounds. The count stops at the first one that would be refused for
// a negative step, so that no later round is blamed.
pub fn TimeLimit.count_rounds(self, depth: Size, body: Sequence, rests: [Ramp]) -> RoundCount
    fails Reason {
  var all_rests = Ramp {}
  for rest in rests { all_rests = all_rests.plus(rest) else fail :too_long }
  round = Round { depth, body: body.extent().micros, rests, all_rests }
  if @needs_whole_rounds and round.body.first > @time.micros() { fail :round_does_not_fit }

  var most = body.first_negative_round(depth) catch TooDeep(_) { fail :too_deep }
  for rest in rests { most = min(most, first_negative_count(rest, depth)) }

  // Up to there, each round starts and ends no sooner than the one before.
  var low: RoundCount = 1, high = most
  while low < high {
    middle = high - (high - low) / 2
    if @has_time_for(round, middle) == true { low = middle } else { high = middle - 1 }
  }

  // No time is long enough for that many rounds, if any of them takes a microsecond.
  if low == Int.max_value() { fail :rounds_take_no_time }
  low
}

// A rest only happens if there's another round after it.
fn first_negative_count(rest: Ramp, depth: Size) -> Int {
  rest.first_negative_round(depth, []).checked_add(1) else Int.max_value()
}

// Whether a round after the first runs. It's none if the time until then overflows.
fn TimeLimit.has_time_for(self, round: Round, number: Int) -> Bool? {
  require number >= 2

  time = i128(@time.micros())
  var clock = try round.total(round.body, number - 1)
  clock = try clock.checked_add(try round.total(round.all_rests, number - 2))

  // The rests just before it go one at a time, since a negative one can't win back time that's up.
  for rest in round.rests {
    if clock >= time { return false }
    clock = try clock.checked_add(try round.length(rest, number - 1))
  }

  if clock >= time { return false }
  not @needs_whole_rounds or (try clock.checked_add(try round.length(round.body, number))) <= time
}

// How long a part takes in the first `count` rounds together.
fn Round.total(self, part: Ramp, count: Int) -> i128? { part.sum(@depth, count)?.first }

// How long a part takes in one round.
fn Round.length(self, part: Ramp, number: Int) -> i128? {
  part.first.checked_add(try part.change(@depth).checked_mul(i128(number) - 1))
}
