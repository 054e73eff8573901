// Lemmas about comparing an exact value with a figure.

part of paper

// Both sides of a comparison can be written out to any place that they reach.
pub proof fn against_at(x: Exact, digits: Int, place: Int, base: Int) {
  require not x.is_root, base <= place, base <= x.exponent
  claim x.against(digits, place) == order(
    size(x.numerator) * pow10(x.exponent - base),
    digits * x.denominator * pow10(place - base),
  )

  finer = min(place, x.exponent)
  left = size(x.numerator) * pow10(x.exponent - place)
  right = digits * x.denominator * pow10(place - x.exponent)
  unfold x.against(digits, place)
  pow10_of_sum(x.exponent - finer, finer - base)
  pow10_of_sum(place - finer, finer - base)
  prove pow10(x.exponent - finer) == pow10(x.exponent - place)
  prove pow10(place - finer) == pow10(place - x.exponent)
  prove size(x.numerator) * pow10(x.exponent - base) == left * pow10(finer - base)
  prove digits * x.denominator * pow10(place - base) == right * pow10(finer - base)
  scaling_keeps_order(left, right, pow10(finer - base))
}

// The same goes for a square root, once both sides are squared.
pub proof fn root_against_at(x: Exact, digits: Int, place: Int, base: Int) {
  require x.is_root, base <= place, base <= x.exponent
  claim x.against(digits, place) == order(
    size(x.numerator) * pow10(x.exponent - base) * pow10(x.exponent - base),
    signed_square(digits * pow10(place - base)) * x.denominator,
  )

  finer = min(place, x.exponent)
  more = pow10(finer - base)
  pow10_of_sum(x.exponent - finer, finer - base)
  pow10_of_sum(place - finer, finer - base)
  squares_scale(
    size(x.numerator),
    x.denominator,
    pow10(x.exponent - place),
    digits * pow10(place - x.exponent),
    more,
    pow10(x.exponent - base),
    digits * pow10(place - base),
  )
}

proof fn squares_scale(top: Int, bottom: Int, a: Int, b: Int, more: Int, long_a: Int, long_b: Int) {
  require more > 0, long_a == a * more, long_b == b * more
  claim order(top * long_a * long_a, signed_square(long_b) * bottom)
    == order(top * a * a, signed_square(b) * bottom)

  prove signed_square(long_b) * bottom == signed_square(b) * bottom * (more * more)
}

// Where either side isn't above zero, the signs settle it.
pub proof fn against_by_sign(x: Exact, digits: Int, place: Int) {
  require x.denominator > 0
  claim if digits <= 0 or x.numerator == 0 {
    x.against(digits, place) == order(size(x.numerator), digits)
  }
}

proof fn against_more_digits(x: Exact, low: Int, high: Int, place: Int) {
  require x.denominator > 0
  claim if low < high { x.against(low, place) > 0 or x.against(high, place) < 0 }

  unit = pow10(place - x.exponent)
  unfold x.against(low, place)
  unfold x.against(high, place)
  if x.is_root {
    scaling_keeps_order(low, high, unit)
    squaring_keeps_order(low * unit, high * unit)
    scaling_keeps_order(signed_square(low * unit), signed_square(high * unit), x.denominator)
  } else {
    scaling_keeps_order(low, high, x.denominator * unit)
  }
}

proof fn squaring_keeps_order(a: Int, b: Int) {
  claim if a < b { signed_square(a) < signed_square(b) }
}

// Adding zeros to a figure doesn't change how it compares.
pub proof fn against_padded(x: Exact, digits: Int, place: Int, zeros: Int) {
  require zeros >= 0
  claim x.against(digits * pow10(zeros), place - zeros) == x.against(digits, place)

  base = min(place - zeros, x.exponent)
  pow10_of_sum(zeros, place - zeros - base)
  if x.is_root {
    root_against_at(x, digits, place, base)
    root_against_at(x, digits * pow10(zeros), place - zeros, base)
  } else {
    against_at(x, digits, place, base)
    against_at(x, digits * pow10(zeros), place - zeros, base)
  }
}

// A value that's at most one figure is below any larger one.
pub proof fn against_larger(x: Exact, low: Int, low_place: Int, high: Int, high_place: Int) {
  require x.denominator > 0
  require low * pow10(low_place - high_place) <= high * pow10(high_place - low_place)
  claim x.against(low, low_place) >= x.against(high, high_place)
  claim if low * pow10(low_place - high_place) < high * pow10(high_place - low_place) {
    x.against(low, low_place) > 0 or x.against(high, high_place) < 0
  }

  place = min(low_place, high_place)
  against_padded(x, low, low_place, low_place - place)
  against_padded(x, high, high_place, high_place - place)
  against_more_digits(x, low * pow10(low_place - place), high * pow10(high_place - place), place)
}

// The same digits stand for more at a coarser place.
proof fn against_coarser(x: Exact, digits: Int, fine: Int, coarse: Int) {
  require x.denominator > 0, digits > 0, fine <= coarse
  claim x.against(digits, fine) >= x.against(digits, coarse)

  against_larger(x, digits, fine, digits, coarse)
}

// The value's size is top / bottom * 10^place.
pub spec fn Exact.has_size(self, top: Int, bottom: Int, place: Int) -> Bool {
  not @is_root
    and @denominator > 0
    and bottom > 0
    and size(@numerator) * bottom * pow10(@exponent - place)
      == top * @denominator * pow10(place - @exponent)
}

// Comparing a value with a figure comes down to comparing that fraction with its digits.
pub proof fn against_fraction(
  x: Exact,
  top: Int,
  bottom: Int,
  place: Int,
  digits: Int,
  zeros: Int,
) {
  require x.has_size(top, bottom, place), zeros >= 0
  claim x.against(digits, place - zeros) == order(top * pow10(zeros), digits * bottom)

  base = min(place, x.exponent) - zeros
  own = size(x.numerator) * pow10(x.exponent - place)
  unit = x.denominator * pow10(place - x.exponent)
  against_at(x, digits, place - zeros, base)
  pow10_of_sum(max(x.exponent - place, 0), zeros)
  multiply_both_sides(own * bottom, top * unit, pow10(zeros))
  scaling_keeps_order(own * pow10(zeros), digits * unit, bottom)
}

proof fn against_same_size(x: Exact, y: Exact, digits: Int, place: Int) {
  require not x.is_root, x.denominator > 0, y.has_size(size(x.numerator), x.denominator, x.exponent)
  claim x.against(digits, place) == y.against(digits, place)

  zeros = max(place - x.exponent, 0)
  finer = max(x.exponent - place, 0)
  against_padded(x, digits, place, zeros)
  against_padded(y, digits, place, zeros)
  against_fraction(y, size(x.numerator), x.denominator, x.exponent, digits * pow10(zeros), finer)
}
