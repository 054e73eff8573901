// Lemmas for the proofs in rounding.stet.

part of rounding

proof fn shortening_fits(magnitude: Int, dropped: Int, precision: Int) {
  require precision >= 1, pow10(precision) <= magnitude < pow10(max_working_digits)
  require digits.has_digits(magnitude, dropped + precision)
  claim 1 <= dropped <= max_working_digits - precision
}

// Making the last digit odd never carries.
proof fn cut_is_shorter(long: Int, short: Int, count: Int, first: Int) {
  spec whole = long / pow10(count)

  require count >= 0, first >= 1, short == whole or (short == whole + 1 and whole % 2 == 0)
  require pow10(first + count) <= long < pow10(first + count + 1)

  claim pow10(first) <= short < pow10(first + 1)

  pow10_of_sum(first, count)
}

// Rounding a figure to a finer place only adds zeros.
proof fn padding_rounds(n: Int, exponent: Int, place: Int, precision: Int) {
  require place <= exponent, precision >= 1, n != 0

  spec x = figure(n, exponent)
  spec zeros = exponent - place
  spec padded = n * pow10(zeros)
  claim x.rounds_to(padded, place) and x.equals(padded, place)
  claim x.reaches(place + precision, precision) == (size(padded) >= pow10(precision))
  claim (size(padded) < pow10(precision))
    == (zeros < precision and size(n) < pow10(precision - zeros))

  paper.nearest_rounds(x, size(padded), 1, place, padded)
  paper.rounded_reaches(x, padded, place, precision)
  if zeros < precision {
    pow10_of_sum(precision - zeros, zeros)
  } else {
    pow10_grows(precision, zeros)
  }
}

// These are the cases in which rounding to a coarser place needs no division.
proof fn dropping_rounds(n: Int, exponent: Int, place: Int, precision: Int) {
  require place > exponent, 1 <= precision <= 18, 0 < size(n) < pow10(max_working_digits)

  spec x = figure(n, exponent)
  spec dropped = place - exponent
  claim if dropped > max_working_digits or (dropped > 18 and size(n) < pow10(18)) {
    x.rounds_to(0, place) and not x.equals(0, place)
  }

  claim if size(n) >= pow10(18) * pow10(dropped) { x.reaches(place + precision, precision) }

  if dropped > max_working_digits { pow10_grows(max_working_digits + 1, dropped) }
  if dropped > 18 { pow10_grows(19, dropped) }
}

// The nearest whole number of units is the answer, unless the precision has no room for it.
proof fn nearest_fits(n: Int, exponent: Int, place: Int, precision: Int, nearest: Int) {
  require place > exponent, precision >= 1
  require nearest >= 0, is_nearest(nearest, size(n), pow10(place - exponent))

  spec x = figure(n, exponent)
  spec unit = pow10(place - exponent)
  spec signed = if n < 0 { -nearest } else { nearest }
  claim x.rounds_to(signed, place) and x.equals(signed, place) == (size(n) == nearest * unit)
  claim x.reaches(place + precision, precision) == (nearest >= pow10(precision))
}
