// Powers of ten, and counting the digits of a whole number.

// All the powers of ten that fit in an Int.
const powers: [Int; 19] = make_powers()

fn make_powers() -> [Int; 19] {
  var table = [1; 19]
  for n in 1..19 { table[n] = table[n - 1] * 10 }
  table
}

pub fn power_of_ten(n: Int) -> Int {
  require 0 <= n <= 18

  powers[n]
}

// Zero counts as one digit.
pub fn count_digits(magnitude: Int) -> Int {
  require magnitude >= 0

  // 1233 / 4096 is just under log10(2), so the estimate is right or one short. Setting the lowest
  // bit changes no count but zero's.
  odd = magnitude | 1
  estimate = (odd.bit_width() * 1233) >> 12
  estimate + Int(odd >= power_of_ten(estimate))
}
