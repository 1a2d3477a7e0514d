// Numbers that climb or fall each round.
//
// A sum of ramps is a ramp, and so is one ramp's sum over the rounds of a repeat. That's how the
// length of any part of a routine is known without writing it out.

// The round that one repeat is in. `round` goes from 1 to `rounds`.
pub data Level { name: Text, round: Int, rounds: Int }

// `first` is the number when every repeat is in its first round. `changes` says what each round
// adds to it, for each repeat from the outermost in. Repeats past the end of that list add nothing.
pub data Ramp { first: i128 = 0, changes: List<i128> = [] }

pub data Bounds { lowest: i128, highest: i128 }

pub fn Bounds.fit_in_int(self) -> Bool {
  Int.min_value() <= @lowest and @highest <= Int.max_value()
}

fn Ramp.change(self, depth: Int) -> i128 { @changes.get(depth) else 0 }

pub fn Ramp.at(self, levels: [Level]) -> i128 {
  var value = @first
  for depth, level in levels { value += @change(depth) * (level.round - 1) }
  value
}

// The sum over the first `count` rounds of the repeat that's just inside `levels`.
pub fn Ramp.sum_at(self, levels: [Level], count: Int) -> i128 {
  @at(levels) * count + @change(levels.size) * sum_below(count)
}

// The sum over the first `count` rounds of the repeat at `depth`, as a ramp in the repeats around
// that one. It's none if it overflows.
pub fn Ramp.sum(self, depth: Size, count: Int) -> Ramp? {
  climb = try @change(depth).checked_mul(sum_below(count))
  first = try (try @first.checked_mul(count)).checked_add(climb)
  var changes = List<i128>()
  for change in @changes.first_items(depth) { changes.push(try change.checked_mul(count)) }
  Ramp { first, changes }
}

// Returns none if it overflows.
pub fn Ramp.plus(self, other: Ramp) -> Ramp? {
  first = try @first.checked_add(other.first)
  var changes = List<i128>()
  for depth in 0..max(@changes.size, other.changes.size) {
    changes.push(try @change(depth).checked_add(other.change(depth)))
  }

  Ramp { first, changes }
}

// The least and the most that the ramp reaches, inside repeats with these numbers of rounds. It's
// none if either overflows.
pub fn Ramp.bounds(self, round_counts: [Int]) -> Bounds? {
  var lowest = @first, highest = @first
  for depth, count in round_counts {
    swing = try @change(depth).checked_mul(i128(count) - 1)
    lowest = try lowest.checked_add(min(swing, 0))
    highest = try highest.checked_add(max(swing, 0))
  }

  Bounds { lowest, highest }
}

// Returns 0 + 1 + … + (count - 1).
fn sum_below(count: Int) -> i128 { i128(count) * (i128(count) - 1) / 2 }
