// Lemmas for the proofs in assay.stet and its parts.

part of assay

proof fn clear_of_edges(coefficient: Int, exponent: Int) {
  require size(coefficient) < pow10(18), -999 <= exponent <= 981
  claim paper.is_in_range(coefficient, exponent)
}

// With the fine number reduced to its sign, the sum fits in a working and rounds the same way.
proof fn far_sum_rounds_alike(
  coarse: Coefficient,
  fine: Coefficient,
  gap: Int,
  shift: Int,
  tail: Int,
  exponent: Int,
  precision: Precision,
) {
  spec count = count_digits(size(coarse))
  spec short = pow10(shift) * coarse + tail

  require coarse != 0, gap > 18, shift == min(gap, max_working_digits - count)
  require tail == if shift == gap { fine } else { paper.order(fine, 0) }

  claim size(short) < pow10(max_working_digits)
  claim shift == gap
    or paper.rounds_alike(
      figure(short, exponent - shift),
      figure(coarse * pow10(gap) + fine, exponent - gap),
      precision,
    )

  lead = size(coarse) * pow10(shift)
  pow10_of_sum(count, shift)
  pow10_grows(count + shift, max_working_digits)
  pow10_grows(19, shift)
  prove size(pow10(shift) * coarse) == lead
  if shift < gap {
    long = coarse * pow10(gap) + fine
    pow10_of_sum(count - 1, shift)
    pow10_of_sum(shift - 17, 17)
    pow10_of_sum(shift, gap - shift)
    pow10_grows(precision + 17, 35)

    paper.stand_in_rounds_alike(short, long, gap - shift, 17, exponent - shift, precision)
  }
}

// If a value's digits at a place fit the precision, rounding fails just when they're out of range.
proof fn only_range_can_fail(x: Exact, digits: Int, places: Int, precision: Precision) {
  require x.denominator > 0, places >= -999, x.rounds_to(digits, -places)
  require size(digits) < pow10(precision)
  claim rounding_problem(x, places, precision) == holding_problem(figure(digits, -places))

  pow10_grows(precision, 18)
  paper.rounded_reaches(x, digits, -places, precision)
  paper.rounded_reaches(x, digits, -places, 1000 + places)
  if places > 999 { paper.rounded_reaches(x, digits, -places, places - 999) }
}

// Those digits, with the last at 10^scale, are worked to it.
spec fn has_read(working: Working, digits: [u8], scale: Int) -> Bool {
  0 <= working.digits < pow10(20)
    and scale <= working.exponent <= scale + digits.size
    and figure(value_of_digits(digits, 10), scale)
      .is_worked_to(working.digits, working.exponent, 18)
}

spec fn runs_before(written: decimal.Written, run: Int) -> [u8] {
  if run == 0 {
    []
  } else if run == 1 {
    written.whole.bytes
  } else {
    written.whole.bytes + written.fraction.bytes
  }
}

proof fn reads_on(working: Working, digits: [u8], scale: Int, byte: u8) {
  require has_read(working, digits, scale), '0' <= byte <= '9', working.exponent < 1 << 60
  claim has_read(working.followed_by(byte - '0'), digits + [byte], scale)

  workings.worked_on(value_of_digits(digits, 10), scale, working, byte - '0')
}
