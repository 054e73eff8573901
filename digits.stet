// Powers of ten, and counting the digits of a whole number.

import arrays

// All the powers of ten that fit in an Int.
const powers: [Int; 19] = make_powers()

fn make_powers() -> [Int; 19] {
  var table = [1; 19]
  for n in 1..19 { table[n] = table[n - 1] * 10 }
  table
}

// All those that fit in an i128.
const wide_powers: [i128; 39] = make_wide_powers()

fn make_wide_powers() -> [i128; 39] {
  var table = [i128(1); 39]
  for n in 1..39 { table[n] = table[n - 1] * 10 }
  table
}

// The powers from 10^-18 to 10^18.
data Fractions { numerators: [Int; 37], denominators: [Int; 37] }

const fractions = Fractions {
  numerators: arrays.filled_by(i => powers[max(i - 18, 0)]),
  denominators: arrays.filled_by(i => powers[max(18 - i, 0)]),
}

pub fn power_of_ten(n: Int) -> Int {
  require 0 <= n <= 18

  powers[n]
}

// Returns 10^n as a numerator and a denominator, one of which is 1.
pub inline fn power_as_fraction(n: Int) -> (Int, Int) {
  require -18 <= n <= 18

  (fractions.numerators[n + 18], fractions.denominators[n + 18])
}

pub fn wide_power_of_ten(n: Int) -> i128 {
  require 0 <= n <= 38

  wide_powers[n]
}

// Zero counts as one digit.
pub fn count_digits(magnitude: Int) -> Int {
  require magnitude >= 0

  // 1233 / 4096 is just under log10(2), so the estimate is right or one short. Setting the lowest
  // bit changes no count but zero's.
  odd = magnitude | 1
  estimate = (odd.bit_width() * 1233) >> 12
  estimate + Int(odd >= power_of_ten(estimate))
}

pub fn count_wide_digits(magnitude: i128) -> Int {
  require magnitude >= 0

  high = Int(magnitude >> 64)
  width = if high == 0 { (u64.wrap(magnitude) | 1).bit_width() } else { 64 + high.bit_width() }
  estimate = (width * 1233) >> 12
  estimate + Int((magnitude | 1) >= wide_power_of_ten(estimate))
}
