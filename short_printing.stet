// Lays out a number of up to 12 digits in one 16-byte vector, with no branch on its length or its
// places.

part proofs/short_printing

import ./digits { count_digits }
import ./definitions/notation { last_digits }
import ./definitions/paper

const max_digits = 12

// The text is the first `size` characters.
pub data Printed { characters: [Ascii; 16], size: u8 }

pub spec fn Printed.text(self) -> [u8] { @characters[..min(@size, 16)] }

internal inline fn Printed.add_to(self, edit out: Text) {
  proved require @size <= 16
  claim out == old out + @text()
  claim never panics
  claim terminates

  // Copying all 16 bytes and cutting some off takes no branch on the length. But in JavaScript
  // a cut copies the whole text, so that has to add just the characters that it keeps.
  if has_vectors() {
    end = out.size + @size
    out.add(@characters.as_str())
    out.truncate(end)  // allow(slow-in-javascript): JavaScript never has vectors.
  } else {
    out.add(@characters[..@size].as_str())
  }
}

// Prints coefficient * 10^exponent. Returns none if it's negative, stops short of the units, or has
// over 12 digits, counting the zeros in front of one such as 0.005.
pub inline fn print(coefficient: Int, exponent: Int) -> Printed? {
  claim if result is some(short) {
    short.size <= 16 and short.text() == notation.write(coefficient, exponent)
  }

  claim never panics

  if not (0 <= coefficient < 1_000_000_000_000 and -max_digits < exponent <= 0) { return none }

  millions = u32(coefficient / 1_000_000)
  units = u32(coefficient % 1_000_000)
  var row: [Ascii; 16] = [0; 16]
  for k in 0..4 { row[k] = tables.triples[millions / 1000][k] }
  for k in 0..4 { row[4 + k] = tables.triples[millions % 1000][k] }
  for k in 0..4 { row[8 + k] = tables.triples[units / 1000][k] }
  for k in 0..4 { row[12 + k] = tables.triples[units % 1000][k] }
  proof triple_is_digits(millions / 1000)
  proof triple_is_digits(millions % 1000)
  proof triple_is_digits(units / 1000)
  proof triple_is_digits(units % 1000)
  proof twelve_digits(coefficient)
  prove holds_digits(row, last_digits(coefficient, 12))

  // The size comes from the number and not from its text, since a caller who copies the text has to
  // wait for it.
  length = count_digits(coefficient)
  proof paper.length_is(coefficient, length)
  proof if length > 12 { pow10_grows(12, length - 1) }
  shape = shape_of(-exponent, length)

  // The mask changes nothing, but without it the compiler doesn't make this one shuffle.
  order = tables.orders[shape]
  var characters: [Ascii; 16] = [0; 16]
  for k in 0..16 { characters[k] = row[order[k] & 15] }
  proof shuffle_prints(coefficient, -exponent, length, row, characters)
  Printed { characters, size: tables.sizes[shape] }
}

// A number's shape is its places and its count of digits.
inline fn shape_of(places: Int, length: Int) -> Int { (length - 1) * max_digits + places }

const shape_count = max_digits * max_digits

// These are in one record so that one register can point to them all.
data Tables {
  // "000." to "999.". The point fills out four bytes, and gives the orders one to pick.
  triples: [[Ascii; 4]; 1000] = [['.'; 4]; 1000],

  // For each shape, the lanes that spell the text, and how many of them there are.
  orders: [[u8; 16]; shape_count] = [[0; 16]; shape_count],
  sizes: [u8; shape_count] = [0; shape_count],
}

const point_lane = 3

const tables: Tables = make_tables()

fn make_tables() -> Tables {
  var made = Tables {}
  for n in 0..1000 {
    for k, digit in [n / 100, n / 10 % 10, n % 10] { made.triples[n][k] = u8('0' + digit) }
  }

  for places in 0..max_digits {
    for length in 1..=max_digits {
      var lanes = List<Int>()
      for digit in max_digits - max(length, places + 1)..max_digits {
        if digit == max_digits - places { lanes.push(point_lane) }
        lanes.push(digit / 3 * 4 + digit % 3)
      }

      shape = shape_of(places, length)
      made.sizes[shape] = u8(lanes.size)
      for k, lane in lanes { made.orders[shape][k] = u8(lane) }
    }
  }

  made
}
