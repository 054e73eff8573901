// Lemmas for the proofs in context.stet and summary.stet.

part of assay

proof fn clear_of_edges(coefficient: Int, exponent: Int) {
  require size(coefficient) < pow10(18), -999 <= exponent <= 981
  claim paper.is_in_range(coefficient, exponent)
}

// With the fine number cut down to its sign, the sum fits in 37 digits and rounds the same way.
proof fn far_sum_rounds_alike(
  coarse: Coefficient,
  fine: Coefficient,
  gap: Int,
  shift: Int,
  tail: Int,
  exponent: Int,
  precision: Precision,
) {
  spec count = count_digits(size(coarse))
  spec short = pow10(shift) * coarse + tail

  require coarse != 0, gap > 18, shift == min(gap, 37 - count)
  require tail == if shift == gap { fine } else { paper.order(fine, 0) }

  claim size(short) < pow10(37)
  claim shift == gap
    or paper.rounds_alike(
      figure(short, exponent - shift),
      figure(coarse * pow10(gap) + fine, exponent - gap),
      precision,
    )

  head = size(coarse) * pow10(shift)
  pow10_of_sum(count, shift)
  pow10_grows(count + shift, 37)
  pow10_grows(19, shift)
  prove size(pow10(shift) * coarse) == head
  if shift < gap {
    long = coarse * pow10(gap) + fine
    pow10_of_sum(count - 1, shift)
    pow10_of_sum(shift - 17, 17)
    pow10_of_sum(shift, gap - shift)
    pow10_grows(precision + 17, 35)

    paper.cut_rounds_alike(short, long, gap - shift, 17, exponent - shift, precision)
  }
}

// Adding zeros makes a number that much longer, and leaves its first digit where it was.
proof fn padding_keeps_range(
  coefficient: Int,
  exponent: Int,
  zeros: Int,
  count: Int,
  precision: Int,
) {
  require coefficient != 0, precision >= 1, zeros >= 0, digits.has_digits(size(coefficient), count)
  require paper.is_in_range(coefficient, exponent)

  spec padded = coefficient * pow10(zeros)
  claim (size(padded) < pow10(precision)) == (count + zeros <= precision)
  claim paper.is_in_range(padded, exponent - zeros)

  digits.padding(size(coefficient), count, count + zeros)
  if count + zeros <= precision { pow10_grows(count + zeros, precision) }

  paper.range_by_length(coefficient, exponent, count)
  paper.range_by_length(padded, exponent - zeros, count + zeros)
}

// The problems of rounding to a place can be read off the digits that it gives.
proof fn rounding_problems(number: Number, digits: Int, places: Int, precision: Precision) {
  spec exact = figure(number.coefficient, number.exponent)

  require places >= -999, exact.rounds_to(digits, -places)

  claim exact.reaches(precision - places, precision) == (size(digits) >= pow10(precision))
  claim exact.reaches(1000, 1000 + places) == paper.is_too_large(digits, -places)
  claim paper.is_too_small(digits, -places) == (number.coefficient == 0 and places > 999)
  claim if places > 999 {
    exact.reaches(-999, places - 999) == (number.coefficient != 0)
  }

  x = figure(number.coefficient, number.exponent)
  if places > 999 {
    zeros = places - 999
    least = pow10(zeros)
    paper.rounded_reaches(x, digits, -places, zeros)
    if number.coefficient == 0 {} else {
      paper.against_padded(x, 1, -999, zeros)
      paper.against_larger(x, 10 * least - 5, -places - 1, least, -places)
    }
  }
}

// The same goes for a value of any size.
proof fn rounded_problem(x: Exact, digits: Int, places: Int, precision: Precision) {
  require x.denominator > 0, places >= -999, x.rounds_to(digits, -places)
  claim if size(digits) >= pow10(precision) {
    rounding_problem(x, places, precision) is some(:too_many_digits)
  } else {
    rounding_problem(x, places, precision) == holding_problem(figure(digits, -places))
  }

  pow10_grows(precision, 18)
  paper.rounded_reaches(x, digits, -places, precision)
  paper.rounded_reaches(x, digits, -places, 1000 + places)
  if places > 999 { paper.rounded_reaches(x, digits, -places, places - 999) }
}
