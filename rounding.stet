// Rounds exact results, half to even. It knows nothing of the exponent's range or of the flag.

part proofs/rounding

import ./assay { Coefficient, Precision, max_precision }
import ./digits {
  Length, Magnitude, Power, count_wide_digits, has_at_most, power_of_ten, wide_power_of_ten,
}
import ./definitions/paper { Exact, figure, is_nearest, size }
import ./workings { Working, max_working_digits }

// The value coefficient * 10^exponent, and whether that differs from the exact result.
pub data Rounded { coefficient: Coefficient, exponent: Int, is_inexact: Bool }

pub spec fn Rounded.answers(self, exact: Exact, precision: Int) -> Bool {
  exact.denominator > 0
    and exact.has_answer(@coefficient, @exponent, precision)
    and @is_inexact == not exact.equals(@coefficient, @exponent)
}

// Rounds the working to at most `precision` digits.
internal inline fn to_precision(working: Working, precision: Precision) -> Rounded {
  proved require working.is_bounded()
  claim result.answers(figure(working.digits, working.exponent), precision)
  claim never panics

  limit = power_of_ten(precision)
  if -limit < working.digits < limit {
    return Rounded {
      coefficient: Int(working.digits),
      exponent: working.exponent,
      is_inexact: false,
    }
  }

  shorten(working, precision)
}

fn shorten(working: Working, precision: Precision) -> Rounded {
  proved require working.is_bounded(), pow10(precision) <= size(working.digits)
  claim result.answers(figure(working.digits, working.exponent), precision)
  claim never panics

  var magnitude = working.digits.abs()
  dropped = count_wide_digits(magnitude) - precision
  proof shortening_fits(magnitude, dropped, precision)

  // One hardware division can drop 18 digits, so any beyond those are cut off first.
  if dropped > 18 {
    magnitude = Working { ..working, digits: magnitude }.cut_short(dropped - 18).digits
  }

  spec exponent = working.exponent + max(dropped - 18, 0)
  spec signed = if working.digits < 0 { -magnitude } else { magnitude }
  proof if dropped > 18 {
    cut_is_shorter(size(working.digits), magnitude, dropped - 18, 17 + precision)
    paper.worked_with_sign(working.digits, working.exponent, magnitude, exponent, precision)
    paper.worked_rounds_alike(figure(working.digits, working.exponent), signed, exponent, precision)
  }

  unit = power_of_ten(min(dropped, 18))
  prove pow10(precision - 1) * unit <= magnitude < pow10(precision) * unit by {
    pow10_of_sum(precision - 1, min(dropped, 18))
  }

  prove magnitude < (1 << 60) * unit by { scaling_keeps_order(pow10(precision), 1 << 60, unit) }
  (quotient, remainder) = u64(magnitude >> 64).div_wide(u64.wrap(magnitude), u64(unit))
  prove quotient * unit + remainder == magnitude
  nearest = half_to_even(Int(quotient), Int(remainder), unit >> 1)
  prove 2 * (unit >> 1) == unit
  place = working.exponent + dropped
  proof paper.nearest_is_answer(
    figure(signed, exponent),
    magnitude,
    unit,
    place,
    nearest,
    precision,
  )
  after_carry(nearest, place, remainder != 0, precision).negated_if(working.digits < 0)
}

// 9.99 can round up to 10.00, which has a zero too many.
pub inline fn after_carry(
  nearest: Int,
  exponent: Int,
  is_inexact: Bool,
  precision: Precision,
) -> Rounded {
  has_carried = nearest == power_of_ten(precision)
  coefficient = if has_carried { power_of_ten(precision - 1) } else { nearest }
  Rounded { coefficient, exponent: exponent + Int(has_carried), is_inexact }
}

// Rounds the working, or adds zeros, to end at 10^place. It returns none if the precision has no
// room for that.
internal inline fn to_place(working: Working, place: Int, precision: Precision) -> Rounded? {
  proved require working.is_bounded(), place <= 999
  spec exact = figure(working.digits, working.exponent)
  claim if result is some(rounded) {
    rounded.exponent == place
      and size(rounded.coefficient) < pow10(precision)
      and exact.rounds_to(rounded.coefficient, place)
      and rounded.is_inexact == not exact.equals(rounded.coefficient, place)
  } else {
    exact.reaches(place + precision, precision)
  }

  claim never panics

  Working { digits, exponent } = working
  if digits == 0 {
    return Rounded { coefficient: 0, exponent: place, is_inexact: false }
  }

  if place <= exponent {
    proof padding_rounds(digits, exponent, place, precision)
    if place <= exponent - precision or not fits_an_int(digits) { return none }
    zeros = exponent - place
    if not has_at_most(Int(digits).abs(), precision - zeros) { return none }
    coefficient = Int(digits) * power_of_ten(zeros)
    return Rounded { coefficient, exponent: place, is_inexact: false }
  }

  // Dropping more digits than it can have leaves under a tenth of the place.
  dropped = place - exponent
  proof dropping_rounds(digits, exponent, place, precision)
  if dropped > max_precision and (is_short(digits) or dropped > max_working_digits) {
    return Rounded { coefficient: 0, exponent: place, is_inexact: true }
  }

  (nearest, is_inexact) = if is_short(digits) {
    short_in_units(Int(digits).abs(), power_of_ten(dropped))
  } else {
    try long_in_units(digits.abs(), wide_power_of_ten(dropped))
  }

  proof nearest_fits(digits, exponent, place, precision, nearest)
  if nearest >= power_of_ten(precision) { return none }
  Rounded { coefficient: nearest, exponent: place, is_inexact }.negated_if(digits < 0)
}

const coefficient_limit = 10.pow(max_precision)

// Arithmetic on an i128 takes twice as long, and a Number's digits never need it.
inline fn is_short(digits: i128) -> Bool { -coefficient_limit < digits < coefficient_limit }

// For a Number's digits this looser test costs even less, which shows when adding zeros.
inline fn fits_an_int(digits: i128) -> Bool { Int.min_value() < digits <= Int.max_value() }

// Returns magnitude / unit, rounded, and whether that's inexact. `drop_digits` gives the same, but
// in JavaScript its reciprocal takes longer than dividing.
inline fn short_in_units(magnitude: Magnitude, unit: Power) -> (Int, Bool) {
  proved require unit % 2 == 0
  claim result.0 >= 0 and is_nearest(result.0, magnitude, unit)
  claim result.1 == (magnitude != result.0 * unit)
  claim never panics

  rest = magnitude % unit
  (half_to_even(magnitude / unit, rest, unit >> 1), rest != 0)
}

// Does the same for any working's digits. It returns none if no precision has room for the answer.
fn long_in_units(magnitude: i128, unit: i128) -> (Int, Bool)? {
  proved require magnitude >= 0, 0 < unit <= pow10(max_working_digits)
  claim if result is some((nearest, is_inexact)) {
    nearest >= 0
      and is_nearest(nearest, magnitude, unit)
      and is_inexact == (magnitude != nearest * unit)
  } else {
    magnitude >= pow10(18) * unit
  }

  claim never panics

  whole = magnitude / unit
  if whole >= coefficient_limit { return none }

  // All that matters of the rest is whether it's under, at or over half of the unit.
  rest = magnitude - whole * unit
  (half_to_even(Int(whole), Int(2 * rest >= unit) + Int(2 * rest > unit), half: 1), rest != 0)
}

// Returns magnitude / 10^count, rounded, and whether that's inexact.
pub inline fn drop_digits(magnitude: Magnitude, count: Length) -> (Int, Bool) {
  claim 0 <= result.0 <= pow10(17) and is_nearest(result.0, magnitude, pow10(count))
  claim result.1 == (magnitude != result.0 * pow10(count))
  claim never panics

  // A magnitude is under 2^60, so the estimate is short by less than a sixteenth.
  unit = power_of_ten(count)
  estimate = Int(u64(magnitude).mul_high(reciprocals[count]))
  prove 0 <= magnitude - estimate * unit <= unit + unit / 16 and estimate < pow10(17)

  remainder = magnitude - estimate * unit
  (half_to_even(estimate, remainder, unit >> 1), (remainder != 0) & (remainder != unit))
}

// The reciprocals of the powers of ten, in 2^64ths, rounded down.
const reciprocals: [u64; 19] = make_reciprocals()

fn make_reciprocals() -> [u64; 19] {
  var table = [u64.max_value(); 19]
  for n in 1..19 { table[n] /= u64(power_of_ten(n)) }
  table
}

// Half of the place that's being rounded to, counted in the place of the last digit that's dropped.
type HalfUnit = Int where 0 < it <= 500_000_000_000_000_000

// Returns the whole number that's nearest to quotient + remainder / (2 * half). The quotient may be
// an estimate, if it's as close as the `require` asks.
pub inline fn half_to_even(quotient: Int, remainder: Int, half: HalfUnit) -> Int {
  require quotient < Int.max_value(), -half < remainder < 3 * half

  // The result is within a half of the true value, and it's even if it's just that far.
  spec error = (result - quotient) * 2 * half - remainder
  claim result == quotient or result == quotient + 1
  claim -half <= error <= half
  claim if error == half or error == -half { result % 2 == 0 }

  // An odd quotient tips a tie upward, with no branch to mispredict.
  quotient + Int(remainder > half - (quotient & 1))
}

pub inline fn Rounded.negated_if(self, is_negative: Bool) -> Rounded {
  Rounded { ..self, coefficient: if is_negative { -@coefficient } else { @coefficient } }
}
