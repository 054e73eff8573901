// Multiplies and rounds without dividing. In a chain of operations, each waits for the one before,
// so this does as much as it can with the second factor alone, which is often a constant.

import ./assay { Coefficient, Precision }
import ./digits { Magnitude, count_digits, power_of_ten }
import ./rounding { Rounded, half_to_even, has_headroom }

// Rounds a * b * 10^exponent to at most `precision` digits.
pub inline fn multiply(
  a: Coefficient,
  b: Coefficient,
  exponent: Int,
  precision: Precision,
) -> Rounded {
  proved require has_headroom(exponent)

  // Testing the signs is quicker than removing and restoring them, and masses are seldom negative.
  if a >= 0 and b > 0 and multiply_quickly(a, b, exponent, precision) is some(product) {
    return product
  }

  multiply_any(a, b, exponent, precision)
}

fn multiply_any(a: Coefficient, b: Coefficient, exponent: Int, precision: Precision) -> Rounded {
  proved require has_headroom(exponent)

  if b != 0 and multiply_quickly(a.abs(), b.abs(), exponent, precision) is some(product) {
    return product.negated_if((a ^ b) < 0)
  }

  rounding.to_precision(i128(a) * b, exponent, precision)
}

// Returns none if `a` has more digits than the precision, and for a few products that round to a
// power of ten. `b` isn't zero.
inline fn multiply_quickly(
  a: Magnitude,
  b: Magnitude,
  exponent: Int,
  precision: Precision,
) -> Rounded? {
  limit = power_of_ten(precision)
  if a >= limit { return none }

  // A product that doesn't fit will fill the precision, so padding `a` to fill it changes nothing.
  var full: Magnitude = a, zeros = 0
  if a < power_of_ten(precision - 1) {
    if a.checked_mul(b) is some(coefficient) and coefficient < limit {
      return Rounded { coefficient, exponent, is_inexact: false }
    }

    zeros = precision - count_digits(a)
    full = a * power_of_ten(zeros)
  }

  scale(full, b, exponent - zeros, precision)
}

const unit = 1_000_000_000_000_000_000

// Multiplies an `a` that has exactly `precision` digits.
inline fn scale(a: Magnitude, b: Magnitude, exponent: Int, precision: Precision) -> Rounded? {
  // The factor is taken as padded / unit, which is from 0.1 up to 1.
  length = count_digits(b)
  padded: Magnitude = b * power_of_ten(18 - length)

  // A change of units only moves the point.
  if padded == unit / 10 {
    return Rounded { coefficient: a, exponent: exponent + length - 1, is_inexact: false }
  }

  // The product may come out a digit short, and then ten times `a` fills the precision. That's
  // under 0.55 * 2^64, so the fraction's error moves the estimate by less than a third.
  fraction = in_binary(padded)
  onefold = u64(a).mul_high(fraction)
  tenfold = (u64(a) * 10).mul_high(fraction)
  is_short = onefold < u64(power_of_ten(precision - 1))
  (widened, estimate) = if is_short { (u64(a) * 10, tenfold) } else { (u64(a), onefold) }

  // The remainder is small, so the low 64 bits of each product are enough to find it.
  remainder = Int.wrap(widened *% u64(padded) -% estimate *% unit)
  nearest = half_to_even(Int(estimate), remainder, unit / 2)
  if nearest >= power_of_ten(precision) { return none }

  Rounded {
    coefficient: nearest,
    exponent: exponent + length - Int(is_short),
    is_inexact: (remainder != 0) & (remainder != unit),
  }
}

// 2^64 / unit is 18 and this many 2^64ths.
const excess = u64((((i128(1) << 64) % unit) << 64) / unit)

// Returns n / unit in 2^64ths, to within 0.56 of one.
inline fn in_binary(n: Magnitude) -> u64 {
  u64(n) * 18 + (((u64(n) * 2).mul_high(excess) + 1) >> 1)
}
