// Lays out a number of up to 12 digits in one 16-byte vector, with no branch on its length or its
// places.

import ./digits { count_digits }

const max_digits = 12

// The text is the first `size` characters.
pub data Printed { characters: [Ascii; 16], size: Int }

// Prints coefficient * 10^exponent. Returns none if it's negative, stops short of the units, or has
// over 12 digits, counting the zeros in front of one such as 0.005.
pub inline fn print(coefficient: Int, exponent: Int) -> Printed? {
  if not (0 <= coefficient < 1_000_000_000_000 and -max_digits < exponent <= 0) { return none }

  millions = u32(coefficient / 1_000_000)
  units = u32(coefficient % 1_000_000)
  var row: [Ascii; 16] = [0; 16]
  for k in 0..4 { row[k] = tables.triples[millions / 1000][k] }
  for k in 0..4 { row[4 + k] = tables.triples[millions % 1000][k] }
  for k in 0..4 { row[8 + k] = tables.triples[units / 1000][k] }
  for k in 0..4 { row[12 + k] = tables.triples[units % 1000][k] }

  // The size comes from the number and not from its text, since a caller who copies the text has to
  // wait for it.
  places = -exponent
  shown = max(count_digits(coefficient), places + 1)

  var order = [u8(0); 16], characters: [Ascii; 16] = [0; 16]
  for k in 0..16 { order[k] = tables.layouts[places][max_digits - shown + k] }
  for k in 0..16 { characters[k] = row[order[k] & 15] }
  Printed { characters, size: shown + Int(places > 0) }
}

// These are in one record so that one register can point to both.
data Tables {
  // "000." to "999.". The point fills out four bytes, and gives the layouts one to pick.
  triples: [[Ascii; 4]; 1000] = [['.'; 4]; 1000],

  // For each count of places, the lanes that spell all 12 digits and the point. Leading zeros are
  // skipped by starting further along.
  layouts: [[u8; 32]; max_digits] = [[point_lane; 32]; max_digits],
}

const point_lane: u8 = 3

const tables: Tables = make_tables()

fn make_tables() -> Tables {
  var made = Tables {}
  for n in 0..1000 {
    for k, digit in [n / 100, n / 10 % 10, n % 10] { made.triples[n][k] = u8('0' + digit) }
  }

  for places in 0..max_digits {
    for digit in 0..max_digits {
      is_after_point = digit >= max_digits - places
      made.layouts[places][digit + Int(is_after_point)] = u8(digit / 3 * 4 + digit % 3)
    }
  }

  made
}
