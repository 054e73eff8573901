// Multiplies and rounds without dividing. In a chain of operations, each waits for the one before,
// so this does as much as it can with the second factor alone, which is often a constant.

part proofs/products

import ./assay { Coefficient, Precision }
import ./digits { Length, Magnitude, count_digits, power_of_ten }
import ./definitions/paper { figure, is_nearest, size }
import ./rounding { Rounded, half_to_even }
import ./workings { Working, has_headroom }

// Rounds a * b * 10^exponent to at most `precision` digits.
internal inline fn multiply(
  a: Coefficient,
  b: Coefficient,
  exponent: Int,
  precision: Precision,
) -> Rounded {
  proved require has_headroom(exponent)
  claim result.answers(figure(a * b, exponent), precision)
  claim never panics

  // Testing the signs is quicker than removing and restoring them, and masses are seldom negative.
  if a >= 0 and b > 0 and multiply_quickly(a, b, exponent, precision) is some(product) {
    return product
  }

  multiply_in_general(a, b, exponent, precision)
}

fn multiply_in_general(
  a: Coefficient,
  b: Coefficient,
  exponent: Int,
  precision: Precision,
) -> Rounded {
  proved require has_headroom(exponent)
  claim result.answers(figure(a * b, exponent), precision)
  claim never panics

  if b != 0 and multiply_quickly(a.abs(), b.abs(), exponent, precision) is some(product) {
    proof paper.negated_answer(
      figure(size(a) * size(b), exponent),
      product.coefficient,
      product.exponent,
      precision,
    )
    prove ((a ^ b) < 0) == ((a < 0) != (b < 0))
    return product.negated_if((a ^ b) < 0)
  }

  rounding.to_precision(Working { digits: i128(a) * b, exponent }, precision)
}

// Returns none if `a` has more digits than the precision, and for a few products that round to a
// power of ten. `b` isn't zero.
inline fn multiply_quickly(
  a: Magnitude,
  b: Magnitude,
  exponent: Int,
  precision: Precision,
) -> Rounded? {
  proved require b > 0, has_headroom(exponent)
  claim if result is some(product) { product.answers(figure(a * b, exponent), precision) }
  claim never panics

  limit = power_of_ten(precision)
  if a >= limit { return none }

  // A product that doesn't fit will fill the precision, so padding `a` to fill it changes nothing.
  var full: Magnitude = a, zeros = 0
  if a < power_of_ten(precision - 1) {
    if a.checked_mul(b) is some(coefficient) and coefficient < limit {
      return Rounded { coefficient, exponent, is_inexact: false }
    }

    zeros = precision - count_digits(a)
    proof digits.padding(a, count_digits(a), precision)
    full = a * power_of_ten(zeros)
  }

  product = try scale(full, b, exponent - zeros, precision)
  proof paper.padded_answer(
    a * b,
    exponent,
    zeros,
    product.coefficient,
    product.exponent,
    precision,
  )
  product
}

const unit = 1_000_000_000_000_000_000

// Multiplies an `a` that has exactly `precision` digits.
inline fn scale(a: Magnitude, b: Magnitude, exponent: Int, precision: Precision) -> Rounded? {
  proved require pow10(precision - 1) <= a < pow10(precision), b > 0, size(exponent) < 1 << 61
  claim if result is some(product) { product.answers(figure(a * b, exponent), precision) }
  claim never panics

  // The factor is taken as padded / unit, which is from 0.1 up to 1.
  length = count_digits(b)
  proof digits.padding(b, length, 18)
  padded: Magnitude = b * power_of_ten(18 - length)

  // A change of units only moves the point.
  if padded == unit / 10 {
    proof change_of_units(a, b, length, exponent, precision)
    return Rounded { coefficient: a, exponent: exponent + length - 1, is_inexact: false }
  }

  // The product may come out a digit short, and then ten times `a` fills the precision. That's
  // under 0.55 * 2^64, so the fraction's error moves the estimate by less than a third.
  fraction = in_binary(padded)
  onefold = u64(a).mul_high(fraction)
  tenfold = (u64(a) * 10).mul_high(fraction)
  proof estimate_is_close(a, padded, fraction, onefold)
  proof estimate_is_close(10 * a, padded, fraction, tenfold)
  is_short = onefold < u64(power_of_ten(precision - 1))
  (widened, estimate) = if is_short { (u64(a) * 10, tenfold) } else { (u64(a), onefold) }

  // The remainder is small, so the low 64 bits of each product are enough to find it.
  proof low_bits_suffice(widened, u64(padded), estimate)
  remainder = Int.wrap(widened *% u64(padded) -% estimate *% unit)
  nearest = half_to_even(Int(estimate), remainder, unit / 2)
  if nearest >= power_of_ten(precision) { return none }

  proof scaled_product(a, b, length, is_short, exponent)
  proof paper.nearest_is_answer(
    figure(a * b, exponent),
    widened * padded,
    unit,
    exponent + length - Int(is_short),
    nearest,
    precision,
  )
  Rounded {
    coefficient: nearest,
    exponent: exponent + length - Int(is_short),
    is_inexact: (remainder != 0) & (remainder != unit),
  }
}

// 2^64 / unit is 18 and this many 2^64ths.
const excess = u64((((i128(1) << 64) % unit) << 64) / unit)

// Returns n / unit in 2^64ths, to within 0.56 of one.
inline fn in_binary(n: Magnitude) -> u64 {
  claim 100 * size(result * unit - (n << 64)) < 56 * unit

  u64(n) * 18 + (((u64(n) * 2).mul_high(excess) + 1) >> 1)
}
