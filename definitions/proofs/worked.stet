// Lemmas about rounding a value's first digits in place of the value.

part of paper

// The figure digits * 10^place has all that it takes to round the value to that precision. It's the
// value itself, or else it's odd and less than one in its last place from the value. Unless it's
// the value as a technician would write it, it has at least two digits more than the precision.
pub spec fn Exact.is_worked_to(self, digits: Int, place: Int, precision: Int) -> Bool {
  n = size(digits)
  is_long = n >= pow10(precision + 1)
  is_complete = @against(n, place) == 0
    and (place <= @written_to or is_long)
    and (place >= @written_to or n % 10 != 0)
  is_close = is_long and n % 2 == 1 and @against(n - 1, place) > 0 and @against(n + 1, place) < 0
  @denominator > 0 and (digits < 0) == (@numerator < 0) and (is_complete or is_close)
}

// For a plain figure, those comparisons are of whole numbers.
pub proof fn figure_is_worked(long: Int, exponent: Int, digits: Int, place: Int) {
  require place >= exponent

  spec x = figure(long, exponent)
  spec n = size(digits)
  spec unit = pow10(place - exponent)
  claim x.against(n - 1, place) == order(size(long), (n - 1) * unit)
  claim x.against(n, place) == order(size(long), n * unit)
  claim x.against(n + 1, place) == order(size(long), (n + 1) * unit)
}

pub proof fn worked_with_sign(
  long: Int,
  exponent: Int,
  magnitude: Int,
  place: Int,
  precision: Int,
) {
  require figure(size(long), exponent).is_worked_to(magnitude, place, precision), place >= exponent

  spec signed = if long < 0 { -magnitude } else { magnitude }
  claim figure(long, exponent).is_worked_to(signed, place, precision)
}

// Unless the working is all of a plain figure, neither fits in a Number.
pub proof fn worked_is_whole_or_long(long: Int, exponent: Int, digits: Int, place: Int) {
  require figure(long, exponent).is_worked_to(digits, place, 18)
  claim (digits == long and place == exponent)
    or (size(digits) >= pow10(19) and size(long) >= pow10(18))

  x = figure(long, exponent)
  n = size(digits)
  if place < exponent {
    against_at(x, n - 1, place, place)
    against_at(x, n, place, place)
  }
}

// No figure with one digit more than the precision comes between the two.
proof fn worked_against(
  x: Exact,
  long: Int,
  exponent: Int,
  digits: Int,
  place: Int,
  precision: Int,
) {
  require x.is_worked_to(long, exponent, precision), precision >= 1, digits <= pow10(precision + 1)
  claim x.against(digits, place) == figure(long, exponent).against(digits, place)
  claim x.against(digits, place) != 0 or x.against(size(long), exponent) == 0

  n = size(long)
  if x.against(n, exponent) == 0 {
    if digits * pow10(place - exponent) <= n * pow10(exponent - place) {
      against_larger(x, digits, place, n, exponent)
    }

    if digits * pow10(place - exponent) >= n * pow10(exponent - place) {
      against_larger(x, n, exponent, digits, place)
    }
  } else {
    if digits * pow10(place - exponent) < n * pow10(exponent - place) {
      against_larger(x, digits, place, n - 1, exponent)
    } else {
      against_larger(x, n + 1, exponent, digits, place)
    }
  }
}

proof fn odd_stands_apart(n: Int, exponent: Int, digits: Int, place: Int, precision: Int) {
  require precision >= 1, n >= pow10(precision + 1), n % 2 == 1, digits <= pow10(precision + 1)

  spec mark = digits * pow10(place - exponent)
  claim mark <= (n - 1) * pow10(exponent - place) or mark >= (n + 1) * pow10(exponent - place)
}

// So they round alike to any place that leaves no more digits than the precision.
pub proof fn worked_rounds_to(
  x: Exact,
  long: Int,
  exponent: Int,
  digits: Int,
  place: Int,
  precision: Int,
) {
  require x.is_worked_to(long, exponent, precision), precision >= 1, size(digits) < pow10(precision)
  claim x.rounds_to(digits, place) == figure(long, exponent).rounds_to(digits, place)
  claim x.equals(digits, place) == figure(long, exponent).equals(digits, place)

  worked_against(x, long, exponent, size(digits), place, precision)
  worked_against(x, long, exponent, 10 * size(digits) - 5, place - 1, precision)
  worked_against(x, long, exponent, 10 * size(digits) + 5, place - 1, precision)
}

// They also agree on whether a place leaves too many digits for the precision.
pub proof fn worked_too_long(x: Exact, long: Int, exponent: Int, place: Int, precision: Int) {
  require x.is_worked_to(long, exponent, precision), precision >= 1
  claim x.reaches(place + precision, precision)
    == figure(long, exponent).reaches(place + precision, precision)

  worked_against(x, long, exponent, 10 * pow10(precision) - 5, place - 1, precision)
}

proof fn worked_answer(
  x: Exact,
  long: Int,
  exponent: Int,
  digits: Int,
  place: Int,
  precision: Int,
) {
  require x.is_worked_to(long, exponent, precision), precision >= 1
  require figure(long, exponent).has_answer(digits, place, precision)
  claim x.has_answer(digits, place, precision)
  claim x.equals(digits, place) == figure(long, exponent).equals(digits, place)

  worked_rounds_to(x, long, exponent, digits, place, precision)
  worked_against(x, long, exponent, 100 * pow10(precision - 1) - 5, place - 2, precision)
  if x.equals(digits, place) {
    n = size(long)
    unfold figure(long, exponent).against(size(digits), place)
    if n >= pow10(precision + 1) and n % 2 == 1 {
      odd_stands_apart(n, exponent, size(digits), place, precision)
    }

    if place >= exponent and digits % 10 == 0 {
      prove n == 10 * (size(digits) / 10 * pow10(place - exponent))
    }
  }
}

// Neither value is zero, and whatever rounding `short` gives is right for `whole` too.
pub spec fn rounds_alike(short: Exact, whole: Exact, precision: Int) -> Bool {
  short.numerator != 0
    and whole.numerator != 0
    and short.overflows(precision) == whole.overflows(precision)
    and short.underflows(precision) == whole.underflows(precision)
    and every digits: Int, place: Int {
      if short.has_answer(digits, place, precision) {
        whole.has_answer(digits, place, precision)
          and whole.equals(digits, place) == short.equals(digits, place)
      }
    }
}

// They round alike to the precision too.
pub proof fn worked_rounds_alike(x: Exact, long: Int, exponent: Int, precision: Int) {
  require x.is_worked_to(long, exponent, precision), precision >= 1
  claim x.overflows(precision) == figure(long, exponent).overflows(precision)
  claim if long == 0 {
    x.numerator == 0 and x.written_to == exponent
  } else {
    rounds_alike(figure(long, exponent), x, precision)
  }

  short = figure(long, exponent)
  prove every digits: Int, place: Int {
    if short.has_answer(digits, place, precision) {
      x.has_answer(digits, place, precision)
        and x.equals(digits, place) == short.equals(digits, place)
    }
  } by {
    worked_answer(x, long, exponent, digits, place, precision)
  }

  against_by_sign(x, size(long), exponent)
  against_by_sign(x, size(long) - 1, exponent)
  worked_against(x, long, exponent, 10 * pow10(precision) - 5, 1000 - precision - 1, precision)
  worked_against(x, long, exponent, 10 * pow10(precision) - 5, -999 - precision - 1, precision)
}
