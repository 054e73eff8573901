// Quick ways to read an unsigned number with no exponent, such as "12.8450". Each returns the
// coefficient and the exponent, or none for a text that it can't handle, well formed or not.

part proofs/short_reading

import ./definitions/notation { followed_by, is_plain, read_plain, spelled }

const min_size = 4
const max_size = 12

// A word with a 1 in each byte.
const ones: u64 = 0x0101_0101_0101_0101

// Handles 4 to 12 bytes, with up to seven places. Readings vary in their length and their places,
// so this takes no branch on either.
pub inline fn read_by_words(text: [u8]) -> (Int, Int)? {
  claim if result is some((digits, place)) { 0 <= digits < pow10(18) and -7 <= place <= 0 }
  claim result is none or result == read_plain(text)
  claim never panics

  size = text.size
  if size < min_size or size > max_size { return none }
  (head, tail) = load_words(text)

  // A point has the bit 0x10 set, and no digit does. This is 8 if there's no point.
  point = (tail & (ones * 0x10)).trailing_zeros() >> 3
  digits = tail ^ tables.point_bits[point]

  // A byte's top bit ends up set if it's above 9, or if it's where the point was and isn't 0.
  strays = (digits +% tables.headroom[point]) | digits | u64((head +% 0x7676_7676) | head)
  if (strays & (ones * 0x80)) != 0 { return none }

  prove has_only_digits(head, tail, point) by { cases point }

  // The digits before the point move up a byte, to close the gap.
  closed = digits + (digits & tables.before_point[point]) * 255
  proof gap_closes(tail, digits, closed, point)
  coefficient = four_digits(head) * tables.head_unit[point] + eight_digits(closed)
  proof words_spell(text, head, tail, closed, point)
  proof notation.plain_reads(text, size - 8 + point)
  (coefficient, Int(tables.exponent[point]))
}

// The tail is the last eight bytes, and the head is the four before those. Each byte becomes its
// digit's value, and those that the text is too short to fill become leading zeros.
inline fn load_words(text: [u8]) -> (u32, u64) {
  require min_size <= text.size <= max_size
  claim holds_text(result.0, result.1, text) by { cases text.size }

  size = text.size
  overlap = u64(text.load_le32(max(size - 8, 0))) * tables.tail_shift[size]
  tail = (overlap | (u64(text.load_le32(size - 4)) << 32)) ^ tables.tail_zeros[size]
  head = (text.load_le32(0) ^ 0x3030_3030) *% tables.head_shift[size]
  (head, tail)
}

// Each multiplication joins neighbors: digits into twos, twos into fours, and fours into eight.
inline fn eight_digits(digits: u64) -> Int {
  claim if every k in 0..8 { lane(digits, k) <= 9 } {
    result == 10_000 * four_lanes(digits, 0) + four_lanes(digits, 4)
  }

  twos = ((digits *% ((10 << 8) + 1)) >> 8) & 0x00ff_00ff_00ff_00ff
  fours = ((twos *% ((100 << 16) + 1)) >> 16) & 0x0000_ffff_0000_ffff
  Int((fours *% ((10_000 << 32) + 1)) >> 32)
}

inline fn four_digits(digits: u32) -> Int {
  claim if every k in 0..4 { lane(digits, k) <= 9 } { result == four_lanes(digits, 0) }

  twos = ((digits *% ((10 << 8) + 1)) >> 8) & 0x00ff_00ff
  Int((twos *% ((100 << 16) + 1)) >> 16)
}

type TailShift = u64 where it <= 1 << 32
type SevenBytes = u64 where it < 1 << 56

// These are in one record so that one register can point to them all.
data Tables {
  // By the text's size. A shift is a power of two to multiply by, so that 0 can drop every byte.
  tail_shift: [TailShift; max_size + 1] = [0; max_size + 1],
  tail_zeros: [u64; max_size + 1] = [0; max_size + 1],
  head_shift: [u32; max_size + 1] = [0; max_size + 1],

  // By the point's position in the tail. The defaults are for a text with no point.
  point_bits: [u64; 9] = [0; 9],
  headroom: [u64; 9] = [ones * (0x7f - 9); 9],
  before_point: [SevenBytes; 9] = [0; 9],
  head_unit: [u32; 9] = [100_000_000; 9],
  exponent: [i8; 9] = [0; 9],
}

const tables: Tables = make_tables()

fn make_tables() -> Tables {
  var made = Tables {}
  for size in min_size..=max_size {
    made.tail_shift[size] = u64(1) << (8 * max(8 - size, 0))
    made.tail_zeros[size] = (ones * '0') *% made.tail_shift[size]
    if size > 8 { made.head_shift[size] = u32(1) << (8 * (max_size - size)) }
  }

  for point in 0..8 {
    one = u64(1) << (8 * point)
    made.point_bits[point] = one * (u8('.') ^ '0')
    made.headroom[point] += one * 9
    made.before_point[point] = one - 1
    made.head_unit[point] = 10_000_000
    made.exponent[point] = i8(point - 7)
  }

  made
}

// Handles up to 18 digits, counting any leading zeros.
pub fn read_by_bytes(text: [u8]) -> (Int, Int)? {
  claim if result is some((digits, place)) { 0 <= digits < pow10(18) and -18 <= place <= 0 }
  claim result is none or result == read_plain(text)
  claim never panics

  var coefficient = 0, digit_count = 0, point: Int? = none
  for at, byte in text {
    invariant 0 <= coefficient < pow10(digit_count) and 0 <= digit_count <= 18
    invariant digit_count == at - Int(point is not none) and coefficient == spelled(text, at)

    // What's been read is digits, with at most the one point.
    invariant is_plain(text[..at], point else at)

    if byte.is_digit() and digit_count < 18 {
      coefficient = coefficient * 10 + (byte - '0')
      digit_count += 1
    } else if byte == '.' and point is none {
      point = digit_count
    } else {
      return none
    }
  }

  if digit_count == 0 { return none }
  proof notation.plain_reads(text, point else text.size)
  (coefficient, (point else digit_count) - digit_count)
}
