// The arithmetic behind the claims in quantities.stet.
part of quantities

// So `fraction_of` can give up at the first digit that leaves a remainder.
proof fn last_digits_are_whole(unit: Int, fraction: [u8], from: Int) {
  require 0 <= from <= fraction.size
  claim if is_whole(unit, fraction) { is_whole(unit, fraction[from..]) }

  if from > 0 and is_whole(unit, fraction) {
    scale = 10.power(fraction.size - 1)
    part = unit * numerator(fraction) / 10.power(fraction.size)
    prove unit * numerator(fraction) == part * 10 * scale
    prove unit * numerator(fraction[1..]) == (part * 10 - unit * (fraction[0] - '0')) * scale
    last_digits_are_whole(unit, fraction[1..], from - 1)
  }
}

proof fn tenth_is_whole(number: Int, scale: Int) {
  require scale > 0
  claim if number * scale % (10 * scale) == 0 { number % 10 == 0 }
}
