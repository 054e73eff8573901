// Lemmas about printed numbers, which hold whatever the code does.

part of notation

pub proof fn digits_join(high: Int, high_count: Int, low: Int, low_count: Int) {
  require high >= 0, high_count >= 0, low_count >= 0, 0 <= low < pow10(low_count)
  decreases low_count
  claim high * pow10(low_count) >= 0
  claim last_digits(high * pow10(low_count) + low, high_count + low_count)
    == last_digits(high, high_count) + last_digits(low, low_count)

  if low_count > 0 { digits_join(high, high_count, low / 10, low_count - 1) }
}

proof fn decimal_is_digits(n: Int) {
  require n >= 0
  decreases n
  claim decimal(n) == last_digits(n, length(n))

  if n >= 10 { decimal_is_digits(n / 10) }
}

pub proof fn no_leading_zero(n: Int) {
  require n > 0
  decreases n
  claim last_digits(n, length(n))[0] != '0'

  if n >= 10 { no_leading_zero(n / 10) }
}

proof fn padded_is_digits(n: Int, width: Int) {
  require width >= 1, 0 <= n < pow10(width)
  claim zero_padded(n, width) == last_digits(n, width)
}

// The digits on each side of the point are a quotient and its remainder.
pub proof fn point_divides(magnitude: Int, places: Int, whole: Int, fraction: Int) {
  require whole >= 0, places >= 0, 0 <= fraction < pow10(places)
  require magnitude >= 0, magnitude == whole * pow10(places) + fraction
  claim with_point(magnitude, places)
    == if places == 0 {
      signed_decimal(whole)
    } else {
      signed_decimal(whole) + ['.'] + zero_padded(fraction, places)
    }

  count = length(whole)
  if whole > 0 {
    pow10_of_sum(count, places)
    paper.length_is(magnitude, count + places)
  }

  digits_join(whole, count, fraction, places)
  decimal_is_digits(whole)
  if places > 0 { padded_is_digits(fraction, places) }
}

proof fn digits_read_back(n: Int, count: Int) {
  require count >= 0, 0 <= n < pow10(count)
  decreases count
  claim value_of_digits(last_digits(n, count), 10) == n

  if count > 0 { digits_read_back(n / 10, count - 1) }
}

proof fn point_reads_back(magnitude: Int, places: Int) {
  require magnitude >= 0, places >= 0
  claim read_plain(with_point(magnitude, places)) == some((magnitude, -places))

  count = max(length(magnitude), places + 1)
  pow10_grows(length(magnitude), count)
  digits_read_back(magnitude, count)
}

proof fn exponent_reads_back(text: [u8], plain: [u8], exponent: Int, magnitude: Int, place: Int) {
  require read_plain(plain) == some((magnitude, place)), size(exponent) <= 1 << 56
  require unsigned(text) == plain + ['e'] + signed_decimal(exponent)
  claim read(text)
    == some(figure(if text.starts_with("-") { -magnitude } else { magnitude }, place + exponent))
}

pub proof fn written_reads_back(digits: Int, place: Int) {
  require size(place + length(size(digits)) - 1) <= 1 << 56
  claim read(write(digits, place)) == some(figure(digits, place))

  text = write(digits, place)
  later_digits = length(size(digits)) - 1
  first_place = place + later_digits
  has_exponent = place > 0
  places = if has_exponent { later_digits } else { -place }
  plain = with_point(size(digits), places)
  point_reads_back(size(digits), places)
  if has_exponent {
    exponent_reads_back(text, plain, first_place, size(digits), -places)
  }
}
