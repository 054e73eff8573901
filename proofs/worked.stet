// Lemmas about rounding a value's first digits in place of the value.

part of paper

// Either digits * 10^place is the value, with no zero beyond those that it's written to, or it has
// 20 digits or more, is odd, and is less than one in its last place from the value.
pub spec fn Exact.is_worked_to(self, digits: Int, place: Int) -> Bool {
  n = size(digits)
  is_complete =
    @against(n, place) == 0 and (place == @written_to or (place < @written_to and n % 10 != 0))
  is_close =
    n > pow10(19) and n % 2 == 1 and @against(n - 1, place) > 0 and @against(n + 1, place) < 0
  @denominator > 0 and (digits < 0) == (@numerator < 0) and (is_complete or is_close)
}

// No figure of 19 digits comes between the two.
proof fn worked_against(x: Exact, long: Int, exponent: Int, digits: Int, place: Int) {
  require x.is_worked_to(long, exponent), digits <= pow10(19)
  claim x.against(digits, place) == figure(long, exponent).against(digits, place)
  claim x.against(digits, place) != 0 or x.against(size(long), exponent) == 0

  n = size(long)
  if x.against(n, exponent) == 0 {
    if digits * pow10(place - exponent) <= n * pow10(exponent - place) {
      against_larger(x, digits, place, n, exponent)
    }

    if digits * pow10(place - exponent) >= n * pow10(exponent - place) {
      against_larger(x, n, exponent, digits, place)
    }
  } else {
    if digits * pow10(place - exponent) < n * pow10(exponent - place) {
      against_larger(x, digits, place, n - 1, exponent)
    } else {
      against_larger(x, n + 1, exponent, digits, place)
    }
  }
}

proof fn odd_stands_apart(n: Int, exponent: Int, digits: Int, place: Int) {
  require n > pow10(19), n % 2 == 1, digits <= pow10(19)

  spec mark = digits * pow10(place - exponent)
  claim mark <= (n - 1) * pow10(exponent - place) or mark >= (n + 1) * pow10(exponent - place)
}

// So they round alike to any place that leaves 18 digits at most.
pub proof fn worked_rounds_to(x: Exact, long: Int, exponent: Int, digits: Int, place: Int) {
  require x.is_worked_to(long, exponent), size(digits) < pow10(18)
  claim x.rounds_to(digits, place) == figure(long, exponent).rounds_to(digits, place)
  claim x.equals(digits, place) == figure(long, exponent).equals(digits, place)

  worked_against(x, long, exponent, size(digits), place)
  worked_against(x, long, exponent, 10 * size(digits) - 5, place - 1)
  worked_against(x, long, exponent, 10 * size(digits) + 5, place - 1)
}

// They also agree on whether a place leaves too many digits for the precision.
pub proof fn worked_too_long(x: Exact, long: Int, exponent: Int, place: Int, precision: Int) {
  require x.is_worked_to(long, exponent), 1 <= precision <= 18
  claim x.reaches(place + precision, precision)
    == figure(long, exponent).reaches(place + precision, precision)

  worked_against(x, long, exponent, 10 * pow10(precision) - 5, place - 1)
}

proof fn worked_answer(
  x: Exact,
  long: Int,
  exponent: Int,
  digits: Int,
  place: Int,
  precision: Int,
) {
  require x.is_worked_to(long, exponent), 1 <= precision <= 18
  require figure(long, exponent).has_answer(digits, place, precision)
  claim x.has_answer(digits, place, precision)
  claim x.equals(digits, place) == figure(long, exponent).equals(digits, place)

  pow10_grows(precision, 18)
  worked_rounds_to(x, long, exponent, digits, place)
  worked_against(x, long, exponent, 100 * pow10(precision - 1) - 5, place - 2)
  if x.equals(digits, place) {
    n = size(long)
    unfold figure(long, exponent).against(size(digits), place)
    if n > pow10(19) and n % 2 == 1 { odd_stands_apart(n, exponent, size(digits), place) }
    if place >= exponent and digits % 10 == 0 {
      prove n == 10 * (size(digits) / 10 * pow10(place - exponent))
    }
  }
}

// They round alike to any precision too.
pub proof fn worked_rounds_alike(x: Exact, long: Int, exponent: Int, precision: Int) {
  require x.is_worked_to(long, exponent), 1 <= precision <= 18
  claim x.overflows(precision) == figure(long, exponent).overflows(precision)
  claim if long == 0 {
    x.numerator == 0 and x.written_to == exponent
  } else {
    rounds_alike(figure(long, exponent), x, precision)
  }

  cut = figure(long, exponent)
  prove every digits: Int, place: Int {
    if cut.has_answer(digits, place, precision) {
      x.has_answer(digits, place, precision)
        and x.equals(digits, place) == cut.equals(digits, place)
    }
  } by {
    worked_answer(x, long, exponent, digits, place, precision)
  }

  against_by_sign(x, size(long), exponent)
  against_by_sign(x, size(long) - 1, exponent)
  worked_against(x, long, exponent, 10 * pow10(precision) - 5, 1000 - precision - 1)
  worked_against(x, long, exponent, 10 * pow10(precision) - 5, -999 - precision - 1)
}
