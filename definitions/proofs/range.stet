// Lemmas that tie the range of an answer to the true value.

part of paper

// A figure's range depends on where its first digit is.
pub proof fn range_by_length(digits: Int, place: Int, count: Int) {
  require count >= 1, pow10(count - 1) <= max(size(digits), 1) < pow10(count)
  claim is_too_large(digits, place) == (place + count > 1000)
  claim is_too_small(digits, place) == (place + count <= -999)

  if place + count > 1000 {
    pow10_grows(1000 - place, count - 1)
  } else {
    pow10_grows(count, 1000 - place)
  }

  if place + count > -999 {
    pow10_grows(-999 - place, count - 1)
  } else {
    pow10_grows(count, -999 - place)
  }
}

// An answer's first digit is at `limit` or beyond exactly when the value reaches it.
pub proof fn answer_reaches(
  x: Exact,
  digits: Int,
  place: Int,
  precision: Int,
  count: Int,
  limit: Int,
) {
  require x.denominator > 0, precision >= 1, x.has_answer(digits, place, precision)
  require count >= 1, pow10(count - 1) <= size(digits) < pow10(count)
  claim x.reaches(limit, precision) == (place + count > limit)

  nines = 10 * pow10(precision) - 5
  edge = limit - precision - 1
  n = size(digits)
  if count > precision { pow10_grows(precision, count - 1) }
  if count < precision { pow10_grows(count, precision - 1) }
  prove count <= precision

  if x.equals(digits, place) {
    if place + count > limit {
      against_larger(x, nines, edge, pow10(precision + 1), edge)
      against_padded(x, 1, limit, precision + 1)
      against_larger(x, 1, limit, 1, place + count - 1)
      against_padded(x, 1, place + count - 1, count - 1)
      against_larger(x, pow10(count - 1), place, n, place)
    } else {
      zeros = precision + 1 - count
      against_padded(x, n, place, zeros)
      pow10_of_sum(count, zeros)
      against_larger(x, n * pow10(zeros), place - zeros, nines, place - zeros)
      against_coarser(x, nines, place - zeros, edge)
    }
  } else {
    if place + count > limit {
      against_coarser(x, nines, edge, place - 2)
      if n > pow10(precision - 1) { against_larger(x, nines, place - 2, 10 * n - 5, place - 1) }
    } else {
      against_coarser(x, nines, place - 1, edge)
      against_larger(x, 10 * n + 5, place - 1, nines, place - 1)
    }
  }
}

// An answer is out of range exactly when the true value overflows or underflows.
pub proof fn answer_range(x: Exact, digits: Int, place: Int, precision: Int) {
  require x.denominator > 0, precision >= 1, x.has_answer(digits, place, precision)
  claim (digits == 0) == (x.numerator == 0)
  claim if digits == 0 { place == x.written_to and x.equals(0, place) }
  claim x.overflows(precision) == (digits != 0 and is_too_large(digits, place))
  claim x.underflows(precision) == (digits != 0 and is_too_small(digits, place))

  against_by_sign(x, size(digits), place)
  against_by_sign(x, 10 * size(digits) - 5, place - 1)
  if x.numerator != 0 {
    count = length(size(digits))
    range_by_length(digits, place, count)
    answer_reaches(x, digits, place, precision, count, 1000)
    answer_reaches(x, digits, place, precision, count, -999)
  }
}

// A value that's rounded to a place has over `count` digits exactly when it reaches that far.
pub proof fn rounded_reaches(x: Exact, digits: Int, place: Int, count: Int) {
  require x.denominator > 0, count >= 1, x.rounds_to(digits, place)
  claim x.reaches(place + count, count) == (size(digits) >= pow10(count))

  nines = 10 * pow10(count) - 5
  if size(digits) >= pow10(count) {
    against_larger(x, nines, place - 1, 10 * size(digits) - 5, place - 1)
  } else {
    against_larger(x, 10 * size(digits) + 5, place - 1, nines, place - 1)
  }
}

pub proof fn length_is(n: Int, count: Int) {
  require n >= 0, count >= 1, pow10(count - 1) <= max(n, 1) < pow10(count)
  claim length(n) == count
}
