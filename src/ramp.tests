type Count = Int where 1 <= it <= 6

fn in_rounds(rounds: [Int]) -> List<Level> {
  rounds.map(round => Level { name: "round", round, rounds: 6 })
}

expect Ramp { first: 30, changes: [10, -5] }.at(in_rounds([3, 2, 6])) == 45

test "sums and bounds match adding up each round" (
  first: i8,
  outer: i8,
  inner: i8,
  sets: Count,
  rounds: Count,
) {
  ramp = Ramp { first, changes: [outer, inner] }
  var values = List<i128>()
  for set in 1..=sets {
    var total: i128 = 0
    for round in 1..=rounds {
      value = ramp.at(in_rounds([set, round]))
      total += value
      values.push(value)
    }

    expect ramp.sum_at(in_rounds([set]), rounds) == total
    expect ramp.sum(1, rounds)?.at(in_rounds([set])) == total
  }

  bounds = ramp.bounds([sets, rounds])
  expect bounds?.lowest == values.min() and bounds?.highest == values.max()
}

expect Ramp { first: 1, changes: [2] }.plus(Ramp { first: 10, changes: [20, 30] })
  == Ramp { first: 11, changes: [22, 30] }

test "the first round below zero is the one that's found by counting" (first: u8, fall: Count) {
  var round = 1
  while Int(first) - fall * (round - 1) >= 0 { round += 1 }
  expect first_round_below_zero(first, -fall) == round
  expect first_round_below_zero(first, each(0, 1)) == Int.max_value()
}

test "a round below zero that's too late to count is given as the largest Int" {
  most = Int.max_value()
  expect first_round_below_zero(most - 3, -1) == most - 1
  expect first_round_below_zero(each(i128(most) - 2, i128(most) - 1, i128.max_value()), -1) == most
}

test "an overflow gives none" {
  huge = Ramp { changes: [i128.max_value()] }
  expect huge.plus(huge) is none and huge.sum(each(0, 1), 3) is none and huge.bounds([3]) is none
}
