// Lemmas about written numbers, which hold whatever the code does.

part of notation

// The text has a point at that position, unless that's its end, and digits everywhere else.
pub spec fn is_plain(text: [u8], point: Int) -> Bool {
  0 <= point <= text.size and every i in 0..text.size {
    if i == point { text[i] == '.' } else { '0' <= text[i] <= '9' }
  }
}

// The whole number that the first `count` bytes spell, passing over any point.
pub spec fn spelled(text: [u8], count: Int) -> Int {
  require count <= text.size
  decreases max(count, 0)

  if count <= 0 { 0 } else { followed_by(spelled(text, count - 1), text[count - 1]) }
}

pub spec fn followed_by(value: Int, byte: Int) -> Int {
  if byte == '.' { value } else { 10 * value + byte - '0' }
}

pub proof fn plain_reads(text: [u8], point: Int) {
  require is_plain(text, point), text.size > Int(point < text.size)
  claim read_plain(text) == some((spelled(text, text.size), min(point + 1 - text.size, 0)))

  prove text.find_or_end('.') == point

  spelled_is_value(text, point, text.size)
}

proof fn spelled_is_value(text: [u8], point: Int, count: Int) {
  require is_plain(text, point), 0 <= count <= text.size
  decreases count
  claim spelled(text, count)
    == value_of_digits(text[..min(point, count)] + text[min(point + 1, count)..count], 10)

  if count > 0 { spelled_is_value(text, point, count - 1) }
}
