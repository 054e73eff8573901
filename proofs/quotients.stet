// Lemmas for the proofs in quotients.stet.

part of quotients

proof fn balancing(a: Magnitude, b: Magnitude, gap: Int) {
  require a > 0, b > 0, gap == b.leading_zeros() - a.leading_zeros() + 63
  claim 4 <= gap <= 122
  claim balances.dividend_scales[gap] == pow10(-balances.exponents[gap])
  claim balances.divisor_scales[gap] == pow10(balances.exponents[gap])
  claim balances.dividend_scales[gap] == 1 or balances.divisor_scales[gap] == 1
  claim a * balances.dividend_scales[gap] < 7 * (b * balances.divisor_scales[gap])
  claim b * balances.divisor_scales[gap] < 7 * (a * balances.dividend_scales[gap])

  wider = gap - 63
  widths_bound_ratio(a, b)
  widths_bound_ratio(b, a)
  balance_entry(wider)
}

// a / b is less than twice what their widths in bits suggest.
proof fn widths_bound_ratio(a: Magnitude, b: Magnitude) {
  require a > 0, b > 0

  spec wider = b.leading_zeros() - a.leading_zeros()
  claim -59 <= wider <= 59 and a * pow2(-wider) < 2 * b * pow2(wider)

  a_width = 64 - a.leading_zeros()
  b_width = 64 - b.leading_zeros()
  within_width(a)
  gap = a_width - b_width
  pow2_of_sum(a_width, max(-gap, 0))
  pow2_of_sum(b_width - 1, max(gap, 0))
}

proof fn within_width(n: Magnitude) {
  require n > 0

  spec width = 64 - n.leading_zeros()
  claim 1 <= width <= 60 and pow2(width - 1) <= n < pow2(width) by { cases n.leading_zeros() }
}

// The table's power of ten is within a factor of 3.5 of the power of two.
proof fn balance_entry(wider: Int) {
  require -59 <= wider <= 59

  spec exponent = balances.exponents[wider + 63]
  spec up = balances.dividend_scales[wider + 63]
  spec down = balances.divisor_scales[wider + 63]
  claim up == pow10(-exponent) and down == pow10(exponent)
  claim 2 * pow2(wider) * up <= 7 * pow2(-wider) * down
  claim 2 * pow2(-wider) * down <= 7 * pow2(wider) * up
}

// Scaled by the limit, or by a tenth of it, the balanced quotient has `precision` whole digits.
proof fn scaled_quotient(
  exact: Exact,
  shift: Int,
  dividend: Int,
  divisor: Int,
  precision: Precision,
) {
  require exact.numerator > 0, exact.denominator > 0, dividend < 7 * divisor, divisor < 7 * dividend
  require not exact.is_root
  require dividend == exact.numerator * pow10(-shift), divisor == exact.denominator * pow10(shift)

  spec zeros = precision - Int(dividend >= divisor)
  spec top = dividend * pow10(zeros)
  claim pow10(precision - 1) * divisor <= top < pow10(precision) * divisor
  claim exact.has_size(top, divisor, exact.exponent + shift - zeros)

  count = precision - Int(dividend >= divisor)
  prove pow10(precision) == 10 * pow10(precision - 1)

  left = pow10(shift) * pow10(count - shift)
  right = pow10(-shift) * pow10(count) * pow10(shift - count)
  pow10_of_sum(max(shift, 0), max(count - shift, 0))
  pow10_of_sum(max(-shift, 0), count)
  pow10_of_sum(count, max(shift - count, 0))
  prove left == right
}

// What the one division says about top / divisor.
proof fn rounding_by_division(
  top: Int,
  divisor: Int,
  quotient: Int,
  remainder: Int,
  precision: Precision,
) {
  require 0 <= remainder < divisor, quotient * divisor + remainder == top + divisor / 2
  require pow10(precision - 1) * divisor <= top < pow10(precision) * divisor

  spec is_tie = remainder == 0 and divisor % 2 == 0
  spec even = if is_tie { quotient - quotient % 2 } else { quotient }
  claim pow10(precision - 1) <= quotient <= pow10(precision)
  claim is_nearest(even, top, divisor)
  claim (top == even * divisor) == (remainder == divisor / 2)
  claim if remainder == divisor / 2 { top == quotient * divisor and quotient < pow10(precision) }

  scaling_keeps_order(quotient, pow10(precision - 1), divisor)
}

// The result is magnitude * 10^exponent, without the trailing zeros that are below `place`.
spec fn is_trimmed(trimmed: Rounded, magnitude: Int, exponent: Int, place: Int) -> Bool {
  not trimmed.is_inexact
    and trimmed.coefficient * pow10(trimmed.exponent - exponent) == magnitude
    and exponent <= trimmed.exponent <= max(exponent, place)
    and (trimmed.exponent >= place or trimmed.coefficient % 10 != 0)
}

proof fn trimmed_is_answer(
  exact: Exact,
  top: Int,
  divisor: Int,
  place: Int,
  quotient: Int,
  trimmed: Rounded,
  precision: Precision,
) {
  require exact.numerator > 0, exact.has_size(top, divisor, place), top == quotient * divisor
  require pow10(precision - 1) <= quotient < pow10(precision)
  require is_trimmed(trimmed, quotient, place, exact.written_to)
  claim trimmed.answers(exact, precision)

  zeros = trimmed.exponent - place
  paper.against_fraction(exact, top, divisor, place, quotient, 0)
  paper.against_padded(exact, trimmed.coefficient, trimmed.exponent, zeros)
}

spec fn Trimmed.can_drop(self, count: Int) -> Bool {
  count <= @room and @magnitude % pow10(count) == 0
}

spec fn Trimmed.is_after_dropping(self, before: Trimmed, count: Int) -> Bool {
  if before.can_drop(count) {
    @magnitude * pow10(count) == before.magnitude and @room == before.room - count
  } else {
    self == before
  }
}

// This is what's left of `magnitude` after some of the `room` for dropping zeros has been used.
spec fn Trimmed.is_left_of(self, magnitude: Int, room: Int) -> Bool {
  @magnitude * pow10(room - @room) == magnitude
    and min(room, 0) <= @room <= room
    and 0 < @magnitude <= magnitude
}

// If twice `count` zeros can't go before a step, then `count` can't go after it.
proof fn dropping_halves(before: Trimmed, after: Trimmed, count: Int, magnitude: Int, room: Int) {
  require count >= 1, after.is_after_dropping(before, count)
  require before.is_left_of(magnitude, room), not before.can_drop(2 * count)
  claim after.is_left_of(magnitude, room) and not after.can_drop(count)

  if before.can_drop(count) {
    unit = pow10(count)
    pow10_of_sum(room - before.room, count)
    if after.magnitude % unit == 0 { pow10_of_sum(count, count) }
  }
}

proof fn inverse_divides(n: u64, count: Int) {
  require 1 <= count <= 16

  spec shorter = (n *% inverses[count]).rotate_right(count)
  spec is_small = shorter <= u64.max_value() / pow10(count)
  claim is_small == (n % pow10(count) == 0)
  claim if is_small { shorter * pow10(count) == n }
  claim (shorter == 0) == (n == 0)

  twos = pow2(count)
  fives = pow10(count) / twos
  wrapped = n *% inverses[count]
  rotated = wrapped.rotate_right(count)
  inverse_entry(count)
  rotation(wrapped, count)
  multiplying_back(n, inverses[count], u64(fives))
  if rotated <= u64.max_value() / pow10(count) {
    prove rotated * pow10(count) < 1 << 64
    division_is_unique(n, pow10(count), rotated, 0)
  }

  if n % pow10(count) == 0 {
    whole = n / pow10(count)
    prove n == whole * twos * fives and whole * twos <= n
    multiplying_back(u64(whole * twos), u64(fives), inverses[count])
    prove wrapped == whole * twos
    prove rotated == whole and whole <= u64.max_value() / pow10(count)
  }
}

proof fn inverse_entry(count: Int) {
  require 1 <= count <= 16

  spec fives = pow10(count) / pow2(count)
  claim 0 < fives < 1 << 60 and fives * pow2(count) == pow10(count)
  claim inverses[count] * fives % (1 << 64) == 1
  claim u64.max_value() / pow10(count) < pow2(64 - count)
}

// A rotation is a division, unless it moves a bit to the top.
proof fn rotation(n: u64, count: Int) {
  require 1 <= count <= 16
  claim if n % pow2(count) == 0 {
    n.rotate_right(count) * pow2(count) == n
  } else {
    n.rotate_right(count) >= pow2(64 - count)
  } by {
    cases count
  }
}

proof fn multiplying_back(n: u64, factor: u64, inverse: u64) {
  require factor * inverse % (1 << 64) == 1
  claim (n *% factor) * inverse % (1 << 64) == n
}
