// Lemmas about written numbers, which hold whatever the code does.

part of notation

// The text has a point at that position, unless that's its end, and digits everywhere else.
pub spec fn is_plain(text: [u8], point: Int) -> Bool {
  0 <= point <= text.size and every i in 0..text.size {
    if i == point { text[i] == '.' } else { '0' <= text[i] <= '9' }
  }
}

// The whole number that the first `count` bytes spell, passing over any point.
pub spec fn spelled(text: [u8], count: Int) -> Int {
  require count <= text.size
  decreases max(count, 0)

  if count <= 0 { 0 } else { followed_by(spelled(text, count - 1), text[count - 1]) }
}

pub spec fn followed_by(value: Int, byte: Int) -> Int {
  if byte == '.' { value } else { 10 * value + byte - '0' }
}

pub proof fn plain_reads(text: [u8], point: Int) {
  require is_plain(text, point), text.size > Int(point < text.size)
  claim read_plain(text) == some((spelled(text, text.size), min(point + 1 - text.size, 0)))

  prove text.find_or_end('.') == point

  spelled_is_value(text, point, text.size)
}

proof fn spelled_is_value(text: [u8], point: Int, count: Int) {
  require is_plain(text, point), 0 <= count <= text.size
  decreases count
  claim spelled(text, count)
    == value_of_digits(text[..min(point, count)] + text[min(point + 1, count)..count], 10)

  if count > 0 {
    spelled_is_value(text, point, count - 1)
    before = text[..min(point, count - 1)] + text[min(point + 1, count - 1)..count - 1]
    after = text[..min(point, count)] + text[min(point + 1, count)..count]
    if count - 1 == point {
      prove after == before
    } else {
      prove after == before + [text[count - 1]]
      value_of_one_more(before, text[count - 1])
    }
  }
}

pub proof fn value_of_one_more(digits: [u8], byte: u8) {
  require '0' <= byte <= '9'
  claim value_of_digits(digits + [byte], 10) == 10 * value_of_digits(digits, 10) + byte - '0'
}

// Text that's plain after any sign has no exponent.
pub proof fn signed_plain_reads(text: [u8], magnitude: Int, place: Int) {
  require read_plain(unsigned(text)) == some((magnitude, place))
  claim read(text)
    == some(figure(if text.starts_with("-") { -magnitude } else { magnitude }, place))

  rest = unsigned(text)
  plain_bytes(rest)
  prove rest.find_or_end('e') == rest.size and rest.find_or_end('E') == rest.size
  prove rest[..rest.size] == rest
  unfold read(text)
}

pub proof fn plain_bytes(text: [u8]) {
  require read_plain(text) is not none
  claim text.size > 0 and every byte in text { byte == '.' or '0' <= byte <= '9' }
  claim not text.starts_with("-") and unsigned(text) == text
}
