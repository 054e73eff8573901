// Lemmas for the proofs in short_reading.stet.

part of short_reading

spec fn lane(word: u64, k: Int) -> Int {
  require 0 <= k < 8
  claim 0 <= result <= 255

  Int((word >> (8 * k)) & 0xff)
}

spec fn four_lanes(word: u64, first: Int) -> Int {
  require 0 <= first <= 4

  1000 * lane(word, first)
    + 100 * lane(word, first + 1)
    + 10 * lane(word, first + 2)
    + lane(word, first + 3)
}

// The byte that's that far from the end, as if the text had leading zeros.
spec fn from_end(text: [u8], distance: Int) -> u8 {
  if 1 <= distance <= text.size { text[text.size - distance] } else { '0' }
}

spec fn holds_text(head: u32, tail: u64, text: [u8]) -> Bool {
  (every k in 0..4 { lane(head, k) == from_end(text, 12 - k) ^ '0' })
    and every k in 0..8 { lane(tail, k) == from_end(text, 8 - k) ^ '0' }
}

// Every lane is a digit, apart from the tail's at `point`.
spec fn has_only_digits(head: u32, tail: u64, point: Int) -> Bool {
  (every k in 0..4 { lane(head, k) <= 9 }) and every k in 0..8 {
    if k == point { lane(tail, k) == u8('.') ^ '0' } else { lane(tail, k) <= 9 }
  }
}

// `closed` has the tail's digits, with a zero in front in place of any point.
spec fn is_closed(closed: u64, tail: u64, point: Int) -> Bool {
  every k in 0..8 {
    lane(closed, k)
      == if point == 8 or k > point {
        lane(tail, k)
      } else if k == 0 {
        0
      } else {
        lane(tail, k - 1)
      }
  }
}

proof fn gap_closes(tail: u64, digits: u64, closed: u64, point: Int) {
  require 0 <= point <= 8, point == 8 or lane(tail, point) == u8('.') ^ '0'
  require digits == tail ^ tables.point_bits[point]
  require closed == digits + (digits & tables.before_point[point]) * 255
  claim is_closed(closed, tail, point) by { cases point }

  before = digits & tables.before_point[point]
  after = digits & ~u64(tables.before_point[point])
  prove digits == before + after
  prove after + before * 256 == after | (before << 8)
  prove closed == after | (before << 8)
}

proof fn words_spell(text: [u8], head: u32, tail: u64, closed: u64, point: Int) {
  require 4 <= text.size <= 12, 0 <= point <= 8
  require holds_text(head, tail, text),
    has_only_digits(head, tail, point),
    is_closed(closed, tail, point)
  claim is_plain(text, text.size - 8 + point)
  claim every k in 0..8 { lane(closed, k) <= 9 }
  claim spelled(text, text.size)
    == four_lanes(head, 0) * tables.head_unit[point]
      + 10_000 * four_lanes(closed, 0)
      + four_lanes(closed, 4)

  prove every k in 0..4 { from_end(text, 12 - k) == lane(head, k) + '0' }
  prove every k in 0..8 {
    from_end(text, 8 - k) == if k == point { '.' } else { lane(tail, k) + '0' }
  }

  four_more(text, 12)
  four_more(text, 8)
  four_more(text, 4)
}

proof fn four_more(text: [u8], distance: Int) {
  require distance >= 4

  spec first = followed_by(spelled(text, text.size - distance), from_end(text, distance))
  spec second = followed_by(first, from_end(text, distance - 1))
  spec third = followed_by(second, from_end(text, distance - 2))
  claim spelled(text, text.size - distance + 4) == followed_by(third, from_end(text, distance - 3))
}
