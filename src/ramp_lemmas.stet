// The inductions behind the claims in ramp.stet.
part of ramp

proof fn closed_form(ramp: Ramp, levels: [Level], count: Int) {
  claim if count >= 0 {
    ramp.total_in(levels, count)
      == ramp.value_in(levels) * count + ramp.change_at(levels.size) * (count * (count - 1) / 2)
  }

  if count > 0 { closed_form(ramp, levels, count - 1) }
}

proof fn values_add(a: Ramp, b: Ramp, sum: Ramp, levels: [Level]) {
  require sum.first == a.first + b.first
  require every i in 0..levels.size { sum.change_at(i) == a.change_at(i) + b.change_at(i) }
  claim sum.value_in(levels) == a.value_in(levels) + b.value_in(levels)

  if levels.size > 0 { values_add(a, b, sum, levels[..levels.size - 1]) }
}

proof fn values_scale(ramp: Ramp, scaled: Ramp, factor: Int, levels: [Level]) {
  require every i in 0..levels.size { scaled.change_at(i) == ramp.change_at(i) * factor }
  claim scaled.value_in(levels) - scaled.first == (ramp.value_in(levels) - ramp.first) * factor

  if levels.size > 0 {
    values_scale(ramp, scaled, factor, levels[..levels.size - 1])
  }
}

spec fn Ramp.lowest_in(self, counts: [Int]) -> Int {
  count = counts.last() else return @first
  @lowest_in(counts[..counts.size - 1]) + min(@change_at(counts.size - 1) * (count - 1), 0)
}

spec fn Ramp.highest_in(self, counts: [Int]) -> Int {
  count = counts.last() else return @first
  @highest_in(counts[..counts.size - 1]) + max(@change_at(counts.size - 1) * (count - 1), 0)
}

proof fn values_are_bounded(ramp: Ramp, levels: [Level], counts: [Int]) {
  require are_within(levels, counts)
  claim ramp.lowest_in(counts) <= ramp.value_in(levels) <= ramp.highest_in(counts)

  if levels.size > 0 {
    values_are_bounded(ramp, levels[..levels.size - 1], counts[..counts.size - 1])
  }
}
