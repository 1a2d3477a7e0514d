// The inductions behind the claims in ramp.stet.
part of ramp

proof fn closed_form(ramp: Ramp, levels: [Level], count: Int) {
  claim if count >= 0 {
    ramp.total_in(levels, count)
      == ramp.value_in(levels) * count + ramp.change_at(levels.size) * (count * (count - 1) / 2)
  }

  if count > 0 { closed_form(ramp, levels, count - 1) }
}

proof fn values_add(a: Ramp, b: Ramp, sum: Ramp, levels: [Level]) {
  require sum.first == a.first + b.first
  require every i in 0..levels.size { sum.change_at(i) == a.change_at(i) + b.change_at(i) }
  claim sum.value_in(levels) == a.value_in(levels) + b.value_in(levels)

  if levels.size > 0 { values_add(a, b, sum, levels[..levels.size - 1]) }
}

proof fn values_scale(ramp: Ramp, scaled: Ramp, factor: Int, levels: [Level]) {
  require every i in 0..levels.size { scaled.change_at(i) == ramp.change_at(i) * factor }
  claim scaled.value_in(levels) - scaled.first == (ramp.value_in(levels) - ramp.first) * factor

  if levels.size > 0 {
    values_scale(ramp, scaled, factor, levels[..levels.size - 1])
  }
}

spec fn Ramp.lowest_in(self, counts: [Int]) -> Int {
  count = counts.last() else return @first
  @lowest_in(counts[..counts.size - 1]) + min(@change_at(counts.size - 1) * (count - 1), 0)
}

spec fn Ramp.highest_in(self, counts: [Int]) -> Int {
  count = counts.last() else return @first
  @highest_in(counts[..counts.size - 1]) + max(@change_at(counts.size - 1) * (count - 1), 0)
}

proof fn values_are_bounded(ramp: Ramp, levels: [Level], counts: [Int]) {
  require are_within(levels, counts)
  claim ramp.lowest_in(counts) <= ramp.value_in(levels) <= ramp.highest_in(counts)

  if levels.size > 0 {
    values_are_bounded(ramp, levels[..levels.size - 1], counts[..counts.size - 1])
  }
}

// A subtotal is the ramp's value when the repeats that it hasn't reached are in their first rounds.
pub proof fn subtotals_fit(ramp: Ramp, levels: [Level], counts: [Int]) {
  require ramp.always_fits(counts) and are_within(levels, counts)
  claim ramp.fits_on_the_way_to(levels)

  if levels.size > 0 {
    outer = levels.size - 1
    outer_rounds_fit(ramp, counts[..outer], counts[outer])
    subtotals_fit(ramp, levels[..outer], counts[..outer])
  }
}

// Leaving out the innermost repeat gives the values in its first round.
pub proof fn outer_rounds_fit(ramp: Ramp, outer_counts: [Int], count: Int) {
  claim if count >= 1 and ramp.always_fits(outer_counts + [count]) {
    ramp.always_fits(outer_counts)
  }

  prove every around: Rounds {
    if count >= 1
        and ramp.always_fits(outer_counts + [count])
        and are_within(around.levels, outer_counts) {
      is_int(ramp.value_in(around.levels))
    }
  } by {
    round_fits(ramp, around.levels, outer_counts, 1, count)
  }
}

// Applies `always_fits` to one round of the repeat that's just inside `levels`.
pub proof fn round_fits(ramp: Ramp, levels: [Level], outer_counts: [Int], round: Int, count: Int) {
  require ramp.always_fits(outer_counts + [count]) and are_within(levels, outer_counts)
  require 1 <= round <= count and is_int(round)
  claim is_int(ramp.value_in(levels) + ramp.change_at(levels.size) * (round - 1))

  inside = Rounds { levels: levels + [Level { name: "", round, rounds: round }] }
  prove are_within(inside.levels, outer_counts + [count])
  prove is_int(ramp.value_in(inside.levels))
}

// If the first and last of some rounds fit in an Int, so do those between them.
proof fn total_is_bounded(ramp: Ramp, levels: [Level], count: Int) {
  require count >= 1 and is_int(ramp.value_in(levels))
  require is_int(ramp.value_in(levels) + ramp.change_at(levels.size) * (count - 1))
  claim -(1 << 63) * count <= ramp.total_in(levels, count) <= (1 << 63) * count

  if count > 1 { total_is_bounded(ramp, levels, count - 1) }
}

// A round only matters to a ramp that changes with its repeat.
pub proof fn values_agree(ramp: Ramp, a: [Level], b: [Level]) {
  require a.size == b.size
  require every i in 0..a.size { ramp.change_at(i) == 0 or a[i].round == b[i].round }
  claim ramp.value_in(a) == ramp.value_in(b)

  if a.size > 0 { values_agree(ramp, a[..a.size - 1], b[..b.size - 1]) }
}

pub proof fn value_is_first(ramp: Ramp, levels: [Level]) {
  require every i in 0..levels.size { ramp.change_at(i) == 0 or levels[i].round == 1 }
  claim ramp.value_in(levels) == ramp.first

  if levels.size > 0 { value_is_first(ramp, levels[..levels.size - 1]) }
}
