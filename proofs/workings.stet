// Lemmas for the proofs in workings.stet.

part of workings

// The first 20 digits of a whole number stand for it, however many more are written on its end.
internal proof fn worked_on(long: Int, exponent: Int, working: Working, digit: u8) {
  require long >= 0, digit <= 9, working.digits < pow10(20), exponent <= working.exponent < 1 << 60
  require figure(long, exponent).is_worked_to(working.digits, working.exponent, 18)

  spec next = working.followed_by(digit)
  claim figure(10 * long + digit, exponent).is_worked_to(next.digits, next.exponent, 18)

  after = working.followed_by(digit)
  paper.figure_is_worked(long, exponent, working.digits, working.exponent)
  paper.figure_is_worked(10 * long + digit, exponent, after.digits, after.exponent)
}

proof fn square_bound(root: Int, most: Int, bottom: Int) {
  require 0 <= root <= most, 0 < bottom <= pow10(18)
  claim 0 <= root * root * bottom <= most * most * pow10(18)
}

// The value's size is `whole` units of 10^place, and a part of one unless `is_exact`.
spec fn has_whole_part(x: Exact, whole: Int, place: Int, is_exact: Bool) -> Bool {
  x.against(whole - 1, place) > 0
    and x.against(whole, place) == Int(not is_exact)
    and x.against(whole + 1, place) < 0
    and x.against(whole + 2, place) < 0
}

proof fn quotient_is_between(x: Exact, dividend: Int, place: Int) {
  require not x.is_root, x.denominator > 0, place <= x.exponent
  require dividend == size(x.numerator) * pow10(x.exponent - place)

  spec whole = dividend / x.denominator
  claim has_whole_part(x, whole, place, dividend % x.denominator == 0)
  claim if dividend >= pow10(19) * x.denominator { whole >= pow10(19) }
  claim if x.numerator != 0 and dividend % x.denominator == 0 { whole > 0 }
}

proof fn root_is_between(top: Int, bottom: Int, place: Int, scaled: Int, root: Int, exponent: Int) {
  require top >= 0, bottom > 0, exponent <= place, is_between(root, root + 1, scaled, bottom)
  require scaled == top * pow10(2 * (place - exponent))

  spec x = root_of(top, bottom, place)
  claim has_whole_part(x, root, exponent, root * root * bottom == scaled)

  pow10_of_sum(place - exponent, place - exponent)
  paper.root_against_at(x, root, exponent, exponent)
  paper.root_against_at(x, root + 1, exponent, exponent)
  paper.against_larger(x, root - 1, exponent, root, exponent)
  paper.against_larger(x, root + 1, exponent, root + 2, exponent)
}

// A factor that's both above and below the line makes no difference to a root's working.
internal proof fn factor_cancels(x: Exact, top: Int, bottom: Int, factor: Int, working: Working) {
  require top >= 0, factor > 0, x == root_of(factor * top, factor * bottom, x.exponent)
  require root_of(top, bottom, x.exponent).is_worked_to(working.digits, working.exponent, 18)
  claim x.is_worked_to(working.digits, working.exponent, 18)

  n = size(working.digits)
  against_without_factor(top, bottom, factor, x.exponent, n - 1, working.exponent)
  against_without_factor(top, bottom, factor, x.exponent, n, working.exponent)
  against_without_factor(top, bottom, factor, x.exponent, n + 1, working.exponent)
}

proof fn against_without_factor(
  top: Int,
  bottom: Int,
  factor: Int,
  exponent: Int,
  digits: Int,
  place: Int,
) {
  require top >= 0, factor > 0
  claim root_of(factor * top, factor * bottom, exponent).against(digits, place)
    == root_of(top, bottom, exponent).against(digits, place)

  scale = pow10(exponent - place)
  scaling_keeps_order(
    top * scale * scale,
    paper.signed_square(digits * pow10(place - exponent)) * bottom,
    factor,
  )
}
