// Lemmas for the proofs in short_printing.stet.

part of short_printing

proof fn triple_is_digits(n: Int) {
  require 0 <= n < 1000
  claim tables.triples[n][3] == '.'
    and every k in 0..3 { tables.triples[n][k] == last_digits(n, 3)[k] }

  prove tables.triples[n][0] == '0' + n / 100
    and tables.triples[n][1] == '0' + n / 10 % 10
    and tables.triples[n][2] == '0' + n % 10
    and tables.triples[n][3] == '.'
}

proof fn twelve_digits(n: Int) {
  require 0 <= n < pow10(12)

  spec millions = n / 1_000_000
  spec units = n % 1_000_000
  claim last_digits(n, 12)
    == last_digits(millions / 1000, 3)
      + last_digits(millions % 1000, 3)
      + last_digits(units / 1000, 3)
      + last_digits(units % 1000, 3)

  high = n / 1_000_000
  low = n % 1_000_000
  notation.digits_join(high, 6, low, 6)
  notation.digits_join(high / 1000, 3, high % 1000, 3)
  notation.digits_join(low / 1000, 3, low % 1000, 3)
}

spec fn lane_of(digit: Int) -> Int { digit / 3 * 4 + digit % 3 }

spec fn holds_digits(row: [Ascii; 16], twelve: [u8]) -> Bool {
  twelve.size == 12
    and row[point_lane] == '.'
    and every digit in 0..12 { row[lane_of(digit)] == twelve[digit] }
}

// A shape's order picks the last digits of the row, with the point before the places.
proof fn order_of_shape(places: Int, length: Int, k: Int) {
  spec shape = (length - 1) * 12 + places
  spec count = max(length, places + 1)
  spec point = count - places

  require 0 <= places < 12, 1 <= length <= 12, 0 <= k < count + Int(places > 0)

  claim tables.sizes[shape] == count + Int(places > 0)
  claim tables.orders[shape][k]
    == if k == point { point_lane } else { lane_of(12 - count + k - Int(k > point)) }
}

proof fn shuffle_prints(
  n: Int,
  places: Int,
  length: Int,
  row: [Ascii; 16],
  characters: [Ascii; 16],
) {
  spec shape = (length - 1) * 12 + places

  require n >= 0, 0 <= places < 12, length == paper.length(n), length <= 12
  require holds_digits(row, last_digits(n, 12))
  require every k in 0..16 { characters[k] == row[tables.orders[shape][k] & 15] }

  claim tables.sizes[shape] <= 13
    and characters[..tables.sizes[shape]] == notation.with_point(n, places)

  count = max(length, places + 1)
  text = notation.with_point(n, places)
  order_of_shape(places, length, 0)
  notation.digits_join(0, 12 - count, n, count)

  prove every k in 0..text.size { characters[k] == text[k] } by {
    order_of_shape(places, length, k)
  }
}
