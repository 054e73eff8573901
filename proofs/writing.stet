// Lemmas about printed numbers, which hold whatever the code does.

part of notation

pub proof fn digits_join(high: Int, high_count: Int, low: Int, low_count: Int) {
  require high >= 0, high_count >= 0, low_count >= 0, 0 <= low < pow10(low_count)
  decreases low_count
  claim high * pow10(low_count) >= 0
  claim last_digits(high * pow10(low_count) + low, high_count + low_count)
    == last_digits(high, high_count) + last_digits(low, low_count)

  if low_count > 0 {
    digits_join(high, high_count, low / 10, low_count - 1)
    whole = high * pow10(low_count) + low
    division_is_unique(whole, 10, high * pow10(low_count - 1) + low / 10, low % 10)
  }
}

proof fn decimal_is_digits(n: Int) {
  require n >= 0
  decreases n
  claim decimal(n) == last_digits(n, length(n))

  if n >= 10 { decimal_is_digits(n / 10) }
}

proof fn zeros_are_digits(count: Int) { claim last_digits(0, count) == repeated_byte('0', count) }

proof fn padded_is_digits(n: Int, width: Int) {
  require width >= 1, 0 <= n < pow10(width)
  claim zero_padded(n, width) == last_digits(n, width)

  if length(n) > width { pow10_grows(width, length(n) - 1) }
  decimal_is_digits(n)
  zeros_are_digits(width - length(n))
  digits_join(0, width - length(n), n, length(n))
}

// The digits on each side of the point are a quotient and its remainder.
pub proof fn point_divides(magnitude: Int, places: Int, whole: Int, fraction: Int) {
  require whole >= 0, places >= 0, 0 <= fraction < pow10(places)
  require magnitude >= 0, magnitude == whole * pow10(places) + fraction
  claim with_point(magnitude, places)
    == if places == 0 {
      signed_decimal(whole)
    } else {
      signed_decimal(whole) + ['.'] + zero_padded(fraction, places)
    }

  count = length(whole)
  if whole == 0 {
    if length(magnitude) > places + 1 { pow10_grows(places, length(magnitude) - 1) }
  } else {
    pow10_of_sum(count, places)
    pow10_of_sum(count - 1, places)
    scaling_keeps_order(whole, pow10(count), pow10(places))
    scaling_keeps_order(whole, pow10(count - 1), pow10(places))
    paper.length_is(magnitude, count + places)
  }

  prove max(length(magnitude), places + 1) == count + places
  digits_join(whole, count, fraction, places)
  decimal_is_digits(whole)
  if places > 0 { padded_is_digits(fraction, places) }
}

proof fn digits_read_back(n: Int, count: Int) {
  require count >= 0, 0 <= n < pow10(count)
  decreases count
  claim value_of_digits(last_digits(n, count), 10) == n

  if count > 0 {
    digits_read_back(n / 10, count - 1)
    value_of_one_more(last_digits(n / 10, count - 1), u8('0' + n % 10))
  }
}

proof fn point_reads_back(magnitude: Int, places: Int) {
  require magnitude >= 0, places >= 0
  claim read_plain(with_point(magnitude, places)) == some((magnitude, -places))

  count = max(length(magnitude), places + 1)
  all = last_digits(magnitude, count)
  text = with_point(magnitude, places)
  point = count - places
  pow10_grows(length(magnitude), count)
  digits_read_back(magnitude, count)
  prove text.find_or_end('.') == point
  prove text[..point] == all[..point] and text[min(point + 1, text.size)..] == all[point..]
  prove all[..point] + all[point..] == all
}

proof fn exponent_reads_back(text: [u8], plain: [u8], exponent: Int, magnitude: Int, place: Int) {
  require read_plain(plain) == some((magnitude, place)), size(exponent) <= 1 << 56
  require unsigned(text) == plain + ['e'] + signed_decimal(exponent)
  claim read(text)
    == some(figure(if text.starts_with("-") { -magnitude } else { magnitude }, place + exponent))

  rest = unsigned(text)
  plain_bytes(plain)
  int_reads_back(exponent, 0)
  prove rest[plain.size] == 'e' and every i in 0..plain.size { rest[i] == plain[i] }
  prove min(rest.find_or_end('e'), rest.find_or_end('E')) == plain.size
  prove rest[..plain.size] == plain and rest[plain.size + 1..] == signed_decimal(exponent)
  unfold read(text)
}

pub proof fn written_reads_back(digits: Int, place: Int) {
  require size(place + length(size(digits)) - 1) <= 1 << 56
  claim read(write(digits, place)) == some(figure(digits, place))

  text = write(digits, place)
  later_digits = length(size(digits)) - 1
  first_place = place + later_digits
  has_exponent = place > 0 or first_place < -18
  places = if has_exponent { later_digits } else { -place }
  plain = with_point(size(digits), places)
  point_reads_back(size(digits), places)
  plain_bytes(plain)
  prove plain[0] != '-' and plain[0] != '+'
  prove text.starts_with("-") == (digits < 0) and not text.starts_with("+")
  if has_exponent {
    exponent_reads_back(text, plain, first_place, size(digits), -places)
  } else {
    prove unsigned(text) == plain
    signed_plain_reads(text, size(digits), place)
  }
}
