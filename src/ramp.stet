// Numbers that climb or fall each round.
//
// A sum of ramps is a ramp, and so is one ramp's sum over the rounds of a repeat. That's how the
// length of any part of a routine is known without writing it out.
part ramp_lemmas

// The round that one repeat is in. `round` goes from 1 to `rounds`.
pub data Level { name: Text, round: Int, rounds: Int }

// `first` is the number when every repeat is in its first round. `changes` says what each round
// adds to it, for each repeat from the outermost in. Repeats past the end of that list add nothing.
pub data Ramp { first: i128 = 0, changes: List<i128> = [] }

pub data Bounds { lowest: i128, highest: i128 }

pub fn Bounds.fit_in_int(self) -> Bool {
  Int.min_value() <= @lowest and @highest <= Int.max_value()
}

pub fn Ramp.change(self, depth: Int) -> i128 { @changes.get(depth) else 0 }

pub fn Ramp.at(self, levels: [Level]) -> i128 {
  proved require @fits_on_the_way_to(levels)
  claim never panics
  claim result == @value_in(levels)

  var value = @first
  for depth, level in levels {
    invariant value == @value_in(levels[..depth])

    value += @change(depth) * (level.round - 1)
  }

  value
}

// The sum over the first `count` rounds of the repeat that's just inside `levels`.
pub fn Ramp.sum_at(self, levels: [Level], count: Int) -> i128 {
  proved require count >= 1 and @fits_on_the_way_to(levels)
  proved require is_int(@value_in(levels) + @change_at(levels.size) * (count - 1))
  claim never panics
  claim result == @total_in(levels, count)
  claim -(1 << 63) * count <= result <= (1 << 63) * count

  proof closed_form(self, levels, count)
  proof total_is_bounded(self, levels, count)
  @at(levels) * count + @change(levels.size) * sum_below(count)
}

// The sum over the first `count` rounds of the repeat at `depth`, as a ramp in the repeats around
// that one. It's none if it overflows.
pub fn Ramp.sum(self, depth: Size, count: Int) -> Ramp? {
  claim if result is some(sum) and count >= 0 {
    every around: Rounds {
      if around.levels.size == depth {
        sum.value_in(around.levels) == @total_in(around.levels, count)
      }
    }
  }

  climb = try @change(depth).checked_mul(sum_below(count))
  first = try (try @first.checked_mul(count)).checked_add(climb)
  var changes = List<i128>()
  for done, change in @changes.first_items(depth) {
    invariant changes.size == done and every i in 0..done { changes[i] == @changes[i] * count }

    changes.push(try change.checked_mul(count))
  }

  total = Ramp { first, changes }
  prove every around: Rounds {
    if around.levels.size == depth and count >= 0 {
      total.value_in(around.levels) == @total_in(around.levels, count)
    }
  } by {
    values_scale(self, total, count, around.levels)
    closed_form(self, around.levels, count)
  }

  total
}

// Returns none if it overflows.
pub fn Ramp.plus(self, other: Ramp) -> Ramp? {
  claim if result is some(sum) {
    every around: Rounds {
      sum.value_in(around.levels) == @value_in(around.levels) + other.value_in(around.levels)
    }
  }

  first = try @first.checked_add(other.first)
  size = max(@changes.size, other.changes.size)
  var changes = List<i128>()
  changes.reserve(size)
  for depth in 0..size {
    changes.push(try @change(depth).checked_add(other.change(depth)))
  }

  total = Ramp { first, changes }
  prove every around: Rounds {
    total.value_in(around.levels) == @value_in(around.levels) + other.value_in(around.levels)
  } by {
    values_add(self, other, total, around.levels)
  }

  total
}

// The least and the most that the ramp reaches, inside repeats with these numbers of rounds. It's
// none if either overflows.
pub fn Ramp.bounds(self, round_counts: [Int]) -> Bounds? {
  claim if result is some(bounds) {
    every around: Rounds {
      if are_within(around.levels, round_counts) {
        bounds.lowest <= @value_in(around.levels) <= bounds.highest
      }
    }
  }

  var lowest = @first, highest = @first
  for depth, count in round_counts {
    invariant lowest == @lowest_in(round_counts[..depth])
      and highest == @highest_in(round_counts[..depth])

    swing = try @change(depth).checked_mul(i128(count) - 1)
    lowest = try lowest.checked_add(min(swing, 0))
    highest = try highest.checked_add(max(swing, 0))
  }

  prove every around: Rounds {
    if are_within(around.levels, round_counts) { lowest <= @value_in(around.levels) <= highest }
  } by {
    values_are_bounded(self, around.levels, round_counts)
  }

  Bounds { lowest, highest }
}

// The first round of the repeat at `depth` in which the ramp falls below zero, or the largest Int
// if there's none. `round_counts` has one round for that repeat, in which it isn't negative.
pub fn Ramp.first_negative_round(self, depth: Size, round_counts: [Int]) -> Int {
  // Only a falling ramp needs its bounds, which take longer to find.
  if @change(depth) < 0 and @bounds(round_counts) is some(bounds) {
    return first_round_below_zero(bounds.lowest, @change(depth))
  }

  Int.max_value()
}

// The round in which a number falls from zero or more to below zero, if it's `first` in round 1 and
// each round adds `change`. It's the largest Int if there's no such round before then.
pub fn first_round_below_zero(first: i128, change: i128) -> Int {
  claim result >= 2

  if first < 0 or change >= 0 { return Int.max_value() }

  // It's still zero or more in round 1, and after each whole fall that fits in `first`.
  whole_falls = -(first / change)
  if whole_falls >= Int.max_value() - 1 { return Int.max_value() }
  last_good_round = 1 + Int(whole_falls)
  last_good_round + 1
}

// Returns 0 + 1 + … + (count - 1).
fn sum_below(count: Int) -> i128 { i128(count) * (i128(count) - 1) / 2 }

// The claims above are written in these terms.

// What a ramp means: its exact value in some rounds.
pub spec fn Ramp.value_in(self, levels: [Level]) -> Int {
  level = levels.last() else return @first
  @value_in(levels[..levels.size - 1]) + @change_at(levels.size - 1) * (level.round - 1)
}

pub spec fn Ramp.change_at(self, depth: Int) -> Int {
  if 0 <= depth < @changes.size { @changes[depth] } else { 0 }
}

// Its values in the first `count` rounds of the repeat just inside `levels`, added one at a time.
pub spec fn Ramp.total_in(self, levels: [Level], count: Int) -> Int {
  if count <= 0 { return 0 }
  @total_in(levels, count - 1) + @value_in(levels) + @change_at(levels.size) * (count - 1)
}

// Lets a claim range over lists of levels of any size.
pub spec data Rounds { levels: List<Level> }

// Whether each level is in one of the rounds that its repeat has.
pub spec fn are_within(levels: [Level], round_counts: [Int]) -> Bool {
  levels.size == round_counts.size
    and every i in 0..levels.size { 1 <= levels[i].round <= round_counts[i] }
}

// A term that's used in a `proved require` mustn't call ordinary code, even `Int.max_value()`. An
// importer would only assume that the call returns, and then couldn't say `must not panic`.
pub spec fn is_int(number: Int) -> Bool { -(1 << 63) <= number < 1 << 63 }

// Whether its value fits in an Int in every round of repeats that have these numbers of rounds.
pub spec fn Ramp.always_fits(self, round_counts: [Int]) -> Bool {
  every around: Rounds {
    if are_within(around.levels, round_counts) { is_int(@value_in(around.levels)) }
  }
}

// Whether each subtotal that `at` works out fits in an Int.
pub spec fn Ramp.fits_on_the_way_to(self, levels: [Level]) -> Bool {
  every depth in 0..=levels.size { is_int(@value_in(levels[..depth])) }
}
