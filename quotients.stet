// Divides and rounds with one hardware division.

part proofs/quotients

import ./assay { Coefficient, Precision }
import ./digits { Magnitude, Power, digits_per_4096_bits, power_as_fraction, power_of_ten }
import ./definitions/paper { Exact, is_nearest, size }
import ./rounding { Rounded }
import ./workings { has_headroom }

// Rounds a / b * 10^exponent to `precision` digits. If that's exact, it then removes the trailing
// zeros that stand for powers of ten below `written_to`. Both magnitudes are above zero.
internal inline fn divide(
  a: Magnitude,
  b: Magnitude,
  exponent: Int,
  precision: Precision,
  written_to: Int,
) -> Rounded {
  require a > 0, b > 0
  proved require has_headroom(exponent), has_headroom(written_to)
  spec exact = Exact { numerator: a, denominator: b, exponent, written_to }
  claim result.answers(exact, precision)
  claim never panics

  // Scaling one of them brings the two within a factor of seven, so it stays under 2^63. Then one
  // comparison finds the shift that gives `precision` digits.
  gap = b.leading_zeros() - a.leading_zeros() + 63
  proof balancing(a, b, gap)
  dividend = a * balances.dividend_scales[gap]
  divisor = u64(b * balances.divisor_scales[gap])
  limit = power_of_ten(precision)
  least = power_of_ten(precision - 1)
  is_long = u64(dividend) >= divisor
  scale: Power = if is_long { least } else { limit }
  last_place = exponent + balances.exponents[gap] - precision + Int(is_long)

  spec top = dividend * scale
  proof scaled_quotient(exact, balances.exponents[gap], dividend, divisor, precision)

  // Adding half the divisor makes the division itself round, with a tie going up.
  half = divisor / 2
  numerator = i128(dividend) * scale + half
  prove numerator < (1 << 60) * divisor by { scaling_keeps_order(limit, 1 << 60, divisor) }
  (nearest, remainder) = u64(numerator >> 64).div_wide(u64.wrap(numerator), divisor)

  proof rounding_by_division(top, divisor, nearest, remainder, precision)

  if remainder == half {
    trimmed = without_zeros_below(nearest, last_place, written_to)
    proof trimmed_is_answer(exact, top, divisor, last_place, nearest, trimmed, precision)
    return trimmed
  }

  // Only an even divisor can give a tie.
  is_tie = (remainder | (divisor % 2)) == 0
  prove is_tie == (remainder == 0 and divisor % 2 == 0)
  spec even = if is_tie { nearest - nearest % 2 } else { nearest }
  proof paper.nearest_is_answer(exact, top, divisor, last_place, even, precision)
  if is_tie or nearest >= u64(limit) { return settle(nearest, is_tie, last_place, precision) }
  Rounded { coefficient: Int(nearest), exponent: last_place, is_inexact: true }
}

// Brings a tie back to the even digit, and deals with a carry.
fn settle(rounded_up: u64, is_tie: Bool, exponent: Int, precision: Precision) -> Rounded {
  nearest = Int(if is_tie { rounded_up - rounded_up % 2 } else { rounded_up })
  rounding.after_carry(nearest, exponent, true, precision)
}

fn without_zeros_below(magnitude: u64, exponent: Int, place: Int) -> Rounded {
  proved require 0 < magnitude < pow10(18), size(exponent) < 1 << 61, has_headroom(place)
  claim is_trimmed(result, magnitude, exponent, place)
  claim never panics

  var trimmed = Trimmed { magnitude, room: place - exponent }

  // There are at most 17, and these steps add up to any such count. After each, fewer zeros than
  // its own count can still go.
  spec before_16 = trimmed
  trimmed.drop_zeros(16)
  proof dropping_halves(before_16, trimmed, 16, magnitude, place - exponent)
  spec before_8 = trimmed
  trimmed.drop_zeros(8)
  proof dropping_halves(before_8, trimmed, 8, magnitude, place - exponent)
  spec before_4 = trimmed
  trimmed.drop_zeros(4)
  proof dropping_halves(before_4, trimmed, 4, magnitude, place - exponent)
  spec before_2 = trimmed
  trimmed.drop_zeros(2)
  proof dropping_halves(before_2, trimmed, 2, magnitude, place - exponent)
  spec before_1 = trimmed
  trimmed.drop_zeros(1)
  proof dropping_halves(before_1, trimmed, 1, magnitude, place - exponent)
  Rounded { coefficient: Int(trimmed.magnitude), exponent: place - trimmed.room, is_inexact: false }
}

// `room` is how many more zeros may go.
data Trimmed { magnitude: u64, room: Int }

// Multiplying by the inverse of 5^count and rotating by `count` divides a multiple of 10^count
// exactly, and takes any other number above every such quotient. That needs no branch.
inline fn Trimmed.drop_zeros(edit self, count: Int) {
  proved require 1 <= count <= 16, size(@room) < 1 << 62, @magnitude > 0
  claim @is_after_dropping(old self, count)
  claim never panics

  proof inverse_divides(@magnitude, count)
  shorter = (@magnitude *% inverses[count]).rotate_right(count)
  bound = if count <= @room { u64.max_value() / u64(power_of_ten(count)) } else { 0 }
  room = @room - count
  @room = if shorter <= bound { room } else { @room }
  @magnitude = if shorter <= bound { shorter } else { @magnitude }
}

// The inverses of the powers of five, modulo 2^64.
const inverses: [u64; 17] = make_inverses()

fn make_inverses() -> [u64; 17] {
  var table = [u64(1); 17]
  for n in 1..17 { table[n] = table[n - 1] *% 0xcccc_cccc_cccc_cccd }
  table
}

// For each gap between two numbers' widths in bits, from -63 to 63, the nearest power of ten.
data Balances { exponents: [i8; 127], dividend_scales: [Power; 127], divisor_scales: [Power; 127] }

const balances: Balances = make_balances()

fn make_balances() -> Balances {
  var made = Balances { exponents: [0; 127], dividend_scales: [1; 127], divisor_scales: [1; 127] }

  // A magnitude has 1 to 60 bits. Adding 2048 rounds to the nearest digit.
  for gap in -59..=59 {
    exponent = (gap * digits_per_4096_bits + 2048) >> 12
    made.exponents[gap + 63] = i8(exponent)
    (made.divisor_scales[gap + 63], made.dividend_scales[gap + 63]) = power_as_fraction(exponent)
  }

  made
}
