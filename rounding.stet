// Rounds exact results, half to even. It knows nothing of the exponent's range or of the flag.

part proofs/rounding

import ./assay { Coefficient, Precision }
import ./digits { Length, Magnitude, count_wide_digits, power_of_ten }
import ./paper { Exact, figure, is_nearest, size }

// The value coefficient * 10^exponent, and whether that differs from the exact result.
pub data Rounded { coefficient: Coefficient, exponent: Int, is_inexact: Bool }

pub spec fn Rounded.answers(self, exact: Exact, precision: Int) -> Bool {
  exact.denominator > 0
    and exact.has_answer(@coefficient, @exponent, precision)
    and @is_inexact == not exact.equals(@coefficient, @exponent)
}

// Rounding moves an exponent by a few dozen at most, so one of these can't overflow.
pub spec fn has_headroom(exponent: Int) -> Bool { size(exponent) <= 1 << 60 }

// Rounds exact * 10^exponent to at most `precision` digits. `exact` has at most 37.
internal inline fn to_precision(exact: i128, exponent: Int, precision: Precision) -> Rounded {
  proved require size(exact) < pow10(37), has_headroom(exponent)
  claim result.answers(figure(exact, exponent), precision)
  claim never panics

  limit = power_of_ten(precision)
  if -limit < exact < limit {
    return Rounded { coefficient: Int(exact), exponent, is_inexact: false }
  }

  shorten(exact, exponent, precision)
}

fn shorten(exact: i128, exponent: Int, precision: Precision) -> Rounded {
  proved require pow10(precision) <= size(exact) < pow10(37), has_headroom(exponent)
  claim result.answers(figure(exact, exponent), precision)
  claim never panics

  var magnitude = exact.abs()
  dropped = count_wide_digits(magnitude) - precision
  proof shortening_fits(magnitude, dropped, precision)
  if dropped > 18 {
    magnitude = cut_to_odd(magnitude, power_of_ten(dropped - 18))
  }

  spec cut = max(dropped - 18, 0)
  spec kept = if exact < 0 { -magnitude } else { magnitude }
  proof if dropped > 18 {
    odd_cut_is_shorter(size(exact), magnitude, cut, 17 + precision)
    odd_cut_rounds_alike(exact, kept, cut, exponent + cut, precision)
  }

  unit = power_of_ten(min(dropped, 18))
  prove pow10(precision - 1) * unit <= magnitude < pow10(precision) * unit by {
    pow10_of_sum(precision - 1, min(dropped, 18))
  }

  prove magnitude < (1 << 60) * unit by { scaling_keeps_order(pow10(precision), 1 << 60, unit) }
  (quotient, remainder) = u64(magnitude >> 64).div_wide(u64.wrap(magnitude), u64(unit))
  prove quotient * unit + remainder == magnitude
  nearest = half_to_even(Int(quotient), Int(remainder), unit >> 1)
  prove 2 * (unit >> 1) == unit
  proof paper.nearest_is_answer(
    figure(kept, exponent + cut),
    magnitude,
    unit,
    exponent + dropped,
    nearest,
    precision,
  )
  after_carry(nearest, exponent + dropped, remainder != 0, precision).negated_if(exact < 0)
}

// 9.99 can round up to 10.00, which has a zero too many.
pub inline fn after_carry(
  nearest: Int,
  exponent: Int,
  is_inexact: Bool,
  precision: Precision,
) -> Rounded {
  has_carried = nearest == power_of_ten(precision)
  coefficient = if has_carried { power_of_ten(precision - 1) } else { nearest }
  Rounded { coefficient, exponent: exponent + Int(has_carried), is_inexact }
}

// Drops digits that are too far down to matter, except in whether they were all zeros. If they
// weren't, the result is odd, so the rounding that follows can't take it for exact or for a tie.
fn cut_to_odd(magnitude: i128, unit: Int) -> i128 {
  proved require magnitude >= 0, unit > 0
  claim result >= 0 and is_cut_to_odd(result, magnitude, unit)

  odd_if(magnitude / unit, magnitude % unit != 0)
}

pub inline fn odd_if(magnitude: i128, is_cut: Bool) -> i128 {
  magnitude + Int(is_cut and magnitude % 2 == 0)
}

// Rounds coefficient * 10^exponent to a multiple of 10^place, which is a coarser place.
internal fn to_place(coefficient: Coefficient, exponent: Int, place: Int) -> Rounded {
  proved require -2000 < exponent < place < 2000
  spec exact = figure(coefficient, exponent)
  claim result.exponent == place and exact.rounds_to(result.coefficient, place)
  claim result.is_inexact == not exact.equals(result.coefficient, place)

  spec unit = pow10(place - exponent)
  if place - exponent > 18 {
    return Rounded { coefficient: 0, exponent: place, is_inexact: coefficient != 0 }
  }

  (nearest, is_inexact) = drop_digits(coefficient.abs(), place - exponent)
  proof paper.nearest_rounds(
    exact,
    size(coefficient),
    unit,
    place,
    if coefficient < 0 { -nearest } else { nearest },
  )
  Rounded { coefficient: nearest, exponent: place, is_inexact }.negated_if(coefficient < 0)
}

// Returns magnitude / 10^count, rounded, and whether that's inexact.
pub inline fn drop_digits(magnitude: Magnitude, count: Length) -> (Int, Bool) {
  claim 0 <= result.0 <= pow10(17) and is_nearest(result.0, magnitude, pow10(count))
  claim result.1 == (magnitude != result.0 * pow10(count))
  claim never panics

  // A magnitude is under 2^60, so the estimate is short by less than a sixteenth.
  unit = power_of_ten(count)
  estimate = Int(u64(magnitude).mul_high(reciprocals[count]))
  prove 0 <= magnitude - estimate * unit <= unit + unit / 16 and estimate < pow10(17)

  remainder = magnitude - estimate * unit
  (half_to_even(estimate, remainder, unit >> 1), (remainder != 0) & (remainder != unit))
}

// The reciprocals of the powers of ten, in 2^64ths, rounded down.
const reciprocals: [u64; 19] = make_reciprocals()

fn make_reciprocals() -> [u64; 19] {
  var table = [u64.max_value(); 19]
  for n in 1..19 { table[n] /= u64(power_of_ten(n)) }
  table
}

type Half = Int where 0 < it <= 500_000_000_000_000_000

// Returns the whole number that's nearest to quotient + remainder / (2 * half). The quotient may be
// an estimate, if it's as close as the `require` asks.
pub inline fn half_to_even(quotient: Int, remainder: Int, half: Half) -> Int {
  require quotient < Int.max_value(), -half < remainder < 3 * half

  // The result is within a half of the true value, and it's even if it's just that far.
  spec error = (result - quotient) * 2 * half - remainder
  claim result == quotient or result == quotient + 1
  claim -half <= error <= half
  claim if error == half or error == -half { result % 2 == 0 }

  // An odd quotient tips a tie upward, with no branch to mispredict.
  quotient + Int(remainder > half - (quotient & 1))
}

pub inline fn Rounded.negated_if(self, is_negative: Bool) -> Rounded {
  Rounded { ..self, coefficient: if is_negative { -@coefficient } else { @coefficient } }
}
