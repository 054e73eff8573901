// Lemmas for the proofs in rounding.stet.

part of rounding

proof fn shortening_fits(magnitude: Int, dropped: Int, precision: Int) {
  require precision >= 1, pow10(precision) <= magnitude < pow10(37)
  require digits.has_digits(magnitude, dropped + precision)
  claim 1 <= dropped <= 37 - precision
}

// `short` is long / unit, made odd unless that left nothing over.
pub spec fn is_cut_to_odd(short: Int, long: Int, unit: Int) -> Bool {
  long == short * unit or (short % 2 == 1 and (short - 1) * unit < long < (short + 1) * unit)
}

proof fn odd_cut_is_shorter(long: Int, short: Int, count: Int, first: Int) {
  require count >= 0, first >= 0, is_cut_to_odd(short, long, pow10(count))
  require pow10(first + count) <= long < pow10(first + count + 1)
  claim pow10(first) <= short < pow10(first + 1)

  pow10_of_sum(first, count)
}

// An odd digit can stand for those that were cut, if it has another between it and the precision.
pub proof fn odd_cut_rounds_alike(
  long: Int,
  short: Int,
  count: Int,
  exponent: Int,
  precision: Int,
) {
  require count >= 0, precision >= 1, size(short) >= pow10(precision + 1)
  require (short < 0) == (long < 0), is_cut_to_odd(size(short), size(long), pow10(count))
  claim paper.rounds_alike(figure(short, exponent), figure(long, exponent - count), precision)

  paper.cut_rounds_alike(short, long, count, 1, exponent, precision)
}
