// Lemmas for the proofs in text.stet.

part of assay

// `short` is all of `long`, or else its first 20 digits, made odd for the `count` that are cut off.
spec fn is_first_twenty(short: Int, long: Int, count: Int) -> Bool {
  0 <= short < pow10(20)
    and count >= 0
    and if count == 0 {
      short == long
    } else {
      short >= pow10(19) and rounding.is_cut_to_odd(short, long, pow10(count))
    }
}

spec fn is_head(magnitude: Int, count: Int, digits: [u8]) -> Bool {
  count <= digits.size and is_first_twenty(magnitude, value_of_digits(digits, 10), count)
}

spec fn is_head_of(digits: Int, exponent: Int, written: Exact) -> Bool {
  written == figure(written.numerator, written.exponent)
    and (digits == 0 or (digits < 0) == (written.numerator < 0))
    and is_first_twenty(size(digits), size(written.numerator), exponent - written.exponent)
}

spec fn runs_before(written: decimal.Written, run: Int) -> [u8] {
  if run == 0 {
    []
  } else if run == 1 {
    written.whole.bytes
  } else {
    written.whole.bytes + written.fraction.bytes
  }
}

proof fn head_grows(magnitude: Int, count: Int, digits: [u8], byte: u8) {
  require is_head(magnitude, count, digits), '0' <= byte <= '9'
  claim if magnitude < pow10(19) {
    is_head(magnitude * 10 + byte - '0', count, digits + [byte])
  } else {
    is_head(magnitude + Int(byte != '0' and magnitude % 2 == 0), count + 1, digits + [byte])
  }
}

// Unless the head is all that was written, that's too long for a Number, and the two round alike.
proof fn head_is_whole_or_long(digits: Int, exponent: Int, written: Exact, precision: Precision) {
  require is_head_of(digits, exponent, written)
  claim figure(digits, exponent) == written
    or (size(digits) >= pow10(19)
      and size(written.numerator) >= pow10(18)
      and paper.rounds_alike(figure(digits, exponent), written, precision))

  count = exponent - written.exponent
  if count > 0 {
    rounding.odd_cut_rounds_alike(written.numerator, digits, count, exponent, precision)
  }
}
