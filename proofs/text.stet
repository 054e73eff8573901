// Lemmas for the proofs in text.stet.

part of assay

// Those digits, with the last at 10^scale, are worked to it.
spec fn has_read(working: Working, digits: [u8], scale: Int) -> Bool {
  0 <= working.digits < pow10(20)
    and scale <= working.exponent <= scale + digits.size
    and figure(value_of_digits(digits, 10), scale)
      .is_worked_to(working.digits, working.exponent, 18)
}

spec fn runs_before(written: decimal.Written, run: Int) -> [u8] {
  if run == 0 {
    []
  } else if run == 1 {
    written.whole.bytes
  } else {
    written.whole.bytes + written.fraction.bytes
  }
}

proof fn reads_on(working: Working, digits: [u8], scale: Int, byte: u8) {
  require has_read(working, digits, scale), '0' <= byte <= '9', working.exponent < 1 << 60
  claim has_read(working.followed_by(byte - '0'), digits + [byte], scale)

  workings.worked_on(value_of_digits(digits, 10), scale, working, byte - '0')
}
