// Powers of ten, and counting the digits of a whole number.

pub type Power = Int where 1 <= it <= 1_000_000_000_000_000_000

// All the powers of ten that fit in an Int.
const powers: [Power; 19] = make_powers()

fn make_powers() -> [Power; 19] {
  var table: [Power; 19] = [1; 19]
  for n in 1..19 { table[n] = table[n - 1] * 10 }
  table
}

// All those that fit in an i128.
const wide_powers: [i128; 39] = make_wide_powers()

fn make_wide_powers() -> [i128; 39] {
  var table = [i128(1); 39]
  for n in 1..39 { table[n] = table[n - 1] * 10 }
  table
}

// The powers from 10^-18 to 10^18.
data Fractions { numerators: [Int; 37], denominators: [Int; 37] }

const fractions: Fractions = make_fractions()

fn make_fractions() -> Fractions {
  var made = Fractions { numerators: [1; 37], denominators: [1; 37] }
  for n, power in powers {
    made.numerators[18 + n] = power
    made.denominators[18 - n] = power
  }

  made
}

pub inline fn power_of_ten(n: Int) -> Power {
  require 0 <= n <= 18
  claim result == pow10(n)

  powers[n]
}

// Returns 10^n as a numerator and a denominator, one of which is 1.
pub inline fn power_as_fraction(n: Int) -> (Int, Int) {
  require -18 <= n <= 18
  claim result.0 == pow10(n) and result.1 == pow10(-n)

  (fractions.numerators[n + 18], fractions.denominators[n + 18])
}

pub fn wide_power_of_ten(n: Int) -> i128 {
  require 0 <= n <= 38
  claim result == pow10(n)

  wide_powers[n]
}

// A coefficient's size, without its sign.
pub type Magnitude = Int where 0 <= it < 1_000_000_000_000_000_000

pub type Length = Int where 1 <= it <= 18

// A magnitude's leading zero bits leave two counts of digits that it could have. For each count of
// such bits, this has those two, and the least number that has the longer.
data Lengths { shorter: [Length; 65], longer: [Length; 65], least: [Power; 65] }

const lengths: Lengths = make_lengths()

fn make_lengths() -> Lengths {
  var made = Lengths { shorter: [1; 65], longer: [1; 65], least: [1; 65] }

  // No magnitude has fewer than four such bits. Zero has 64, and keeps the default.
  for zeros in 4..64 {
    count = "{1 << (63 - zeros)}".size
    made.shorter[zeros] = count
    made.longer[zeros] = min(count + 1, 18)
    made.least[zeros] = powers[count]
  }

  made
}

// Zero counts as one digit.
pub spec fn has_digits(magnitude: Int, count: Int) -> Bool {
  count >= 1 and magnitude < pow10(count) and (count == 1 or magnitude >= pow10(count - 1))
}

pub inline fn count_digits(magnitude: Magnitude) -> Length {
  claim has_digits(magnitude, result)

  zeros = magnitude.leading_zeros()
  shorter = lengths.shorter[zeros]
  longer = lengths.longer[zeros]
  if magnitude < lengths.least[zeros] { shorter } else { longer }
}

// Whether it has at most that many digits, which is quicker than counting them. The first test
// spares JavaScript a power that's a BigInt.
pub inline fn has_at_most(magnitude: Int, count: Length) -> Bool {
  claim result == (magnitude < pow10(count))

  (count > 15 and magnitude < 1_000_000_000_000_000) or magnitude < power_of_ten(count)
}

// Each bit is worth log10(2) of a decimal digit, which is very nearly this many 4096ths.
pub const digits_per_4096_bits = 1233

pub fn count_wide_digits(magnitude: i128) -> Int {
  require magnitude >= 0
  claim has_digits(magnitude, result)

  high = Int(magnitude >> 64)
  width = if high == 0 { (u64.wrap(magnitude) | 1).bit_width() } else { 64 + high.bit_width() }
  estimate = (width * digits_per_4096_bits) >> 12
  prove 1 <= width <= 127
  proof width_bounds(high)
  prove high == magnitude / (1 << 64)
  prove if high != 0 { 1 << (width - 1) <= magnitude < 1 << width } by { cases width }
  prove if high == 0 { 1 << (width - 1) <= max(magnitude, 1) < 1 << width } by { cases width }
  proof digits_of_width(width)
  estimate + Int(max(magnitude, 1) >= wide_power_of_ten(estimate))
}

// A number with that many bits has the estimated count of digits, or one more.
proof fn digits_of_width(width: Int) {
  require 1 <= width <= 127

  // The widths are few enough to check one at a time.
  spec estimate = (width * digits_per_4096_bits) >> 12
  claim pow10(estimate - 1) <= 1 << (width - 1) and 1 << width <= pow10(estimate + 1) by {
    cases width
  }
}

proof fn width_bounds(n: Int) {
  require 0 <= n < 1 << 63
  claim n == 0 or 1 << (n.bit_width() - 1) <= n < 1 << n.bit_width()
}

// Zeros on the end of a number bring it to any greater length.
pub proof fn padding(magnitude: Int, count: Int, length: Int) {
  require magnitude > 0, has_digits(magnitude, count), count <= length
  claim pow10(length - 1) <= magnitude * pow10(length - count) < pow10(length)
}
