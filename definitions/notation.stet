// How numbers are written, for the claims to use. Like paper.stet, it isn't compiled, and shares
// nothing with the package.

part proofs/notation, proofs/writing

import ./paper { Exact, figure, length, size }

// What a text says, with every digit kept, or none if it's malformed. It has an optional sign, then
// digits with at most one point, and then perhaps an e or E and a whole number.
pub spec fn read(text: [u8]) -> Exact? {
  opaque

  rest = unsigned(text)
  mark = min(rest.find_or_end('e'), rest.find_or_end('E'))
  (magnitude, place) = try read_plain(rest[..mark])
  exponent = if mark == rest.size { 0 } else { try parsed_int(rest[mark + 1..]) }

  // No text has enough digits to bring an exponent of this size back into range.
  capped = max(-(1 << 56), min(exponent, 1 << 56))
  figure(if text.starts_with("-") { -magnitude } else { magnitude }, place + capped)
}

pub spec fn unsigned(text: [u8]) -> [u8] {
  text[Int(text.starts_with("-") or text.starts_with("+"))..]
}

// Reads digits with at most one point, as a whole number and the place of its last digit.
pub spec fn read_plain(text: [u8]) -> (Int, Int)? {
  point = text.find_or_end('.')
  whole = text[..point]
  fraction = text[min(point + 1, text.size)..]
  if whole.size + fraction.size == 0 or not are_digits(whole) or not are_digits(fraction) {
    return none
  }

  (value_of_digits(whole + fraction, 10), -fraction.size)
}

pub spec fn are_digits(text: [u8]) -> Bool {
  every byte in text { '0' <= byte <= '9' }
}

// How digits * 10^place is printed. It has an exponent only if it stops short of the units.
pub spec fn write(digits: Int, place: Int) -> [u8] {
  later_digits = length(size(digits)) - 1
  first_place = place + later_digits
  sign = if digits < 0 { "-".bytes } else { [] }
  if place > 0 {
    sign + with_point(size(digits), later_digits) + ['e'] + signed_decimal(first_place)
  } else {
    sign + with_point(size(digits), -place)
  }
}

// Puts a point before that many digits, with zeros in front if it would otherwise have none there.
pub spec fn with_point(magnitude: Int, places: Int) -> [u8] {
  require magnitude >= 0, places >= 0

  all = last_digits(magnitude, max(length(magnitude), places + 1))
  if places == 0 { all } else { all[..all.size - places] + ['.'] + all[all.size - places..] }
}

pub spec fn last_digits(magnitude: Int, count: Int) -> [u8] {
  require magnitude >= 0
  decreases max(count, 0)
  claim result.size == max(count, 0) and are_digits(result)

  if count <= 0 {
    []
  } else {
    last_digits(magnitude / 10, count - 1) + [u8('0' + magnitude % 10)]
  }
}
