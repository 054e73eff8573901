// Lemmas about lists of readings.

part of ledger

pub proof fn written_further(reading: Number, last: Int, finer: Int) {
  require finer <= last <= reading.exponent
  claim written_out(reading, finer) == written_out(reading, last) * pow10(last - finer)

  pow10_of_sum(reading.exponent - last, last - finer)
}

pub spec fn scaled(values: [Int], scale: Int) -> [Int] { values.map(value => value * scale) }

proof fn column_further(readings: [Number], finer: Int) {
  require finer <= place(readings)
  claim column_to(readings, finer) == scaled(column(readings), pow10(place(readings) - finer))

  last = place(readings)
  prove every reading in readings {
    written_out(reading, finer) == written_out(reading, last) * pow10(last - finer)
  } by {
    written_further(reading, last, finer)
  }
}

// Joining two lists adds zeros to the column of the coarser one.
pub proof fn joined_column(a: [Number], b: [Number]) {
  require a.size > 0, b.size > 0

  spec last = min(place(a), place(b))
  claim place(a + b) == last
  claim column(a + b)
    == scaled(column(a), pow10(place(a) - last)) + scaled(column(b), pow10(place(b) - last))

  column_further(a, last)
  column_further(b, last)
}

// Two readings can be ranked at any place that both reach.
pub proof fn outranks_at(a: Number, b: Number, side: Int, last: Int) {
  require last <= a.exponent, last <= b.exponent

  spec order = paper.order(written_out(a, last), written_out(b, last))
  claim outranks(a, b, side) == (order == side or (order == 0 and a.exponent <= b.exponent))

  finer = min(a.exponent, b.exponent)
  written_further(a, finer, last)
  written_further(b, finer, last)
}

proof fn outranking_carries(a: Number, b: Number, c: Number, side: Int) {
  require size(side) == 1, outranks(a, b, side), outranks(b, c, side)
  claim outranks(a, c, side)

  last = min(a.exponent, min(b.exponent, c.exponent))

  // At a place that all three reach, they're whole numbers in that order.
  outranks_at(a, b, side, last)
  outranks_at(b, c, side, last)
  outranks_at(a, c, side, last)
}

// Whichever of two lists' extremes outranks the other is the extreme of both together.
pub proof fn joined_extreme(x: Number, a: [Number], y: Number, b: [Number], side: Int) {
  require size(side) == 1, is_extreme(x, a, side), is_extreme(y, b, side)

  spec last = min(place(a), place(b))
  spec order = paper.order(written_out(x, last), written_out(y, last))
  claim written_out(x, last) == written_out(x, place(a)) * pow10(place(a) - last)
  claim written_out(y, last) == written_out(y, place(b)) * pow10(place(b) - last)
  claim if order == side or (order == 0 and x.exponent <= y.exponent) {
    is_extreme(x, a + b, side)
  } else {
    is_extreme(y, a + b, side)
  }

  written_further(x, place(a), last)
  written_further(y, place(b), last)
  outranks_at(x, y, side, last)
  outranks_at(y, x, side, last)

  // The winner outranks the other list by way of that list's own extreme.
  if outranks(x, y, side) {
    prove every other in b { outranks(x, other, side) } by { outranking_carries(x, y, other, side) }
  } else {
    prove every other in a { outranks(y, other, side) } by { outranking_carries(y, x, other, side) }
  }
}

pub proof fn reordered_column(a: [Number], b: [Number]) {
  require is_permutation(a, b)
  claim place(a) == place(b) and is_permutation(column(a), column(b))

  prove place(a) == place(b)
}

pub proof fn reordered_values(a: [Int], b: [Int]) {
  require is_permutation(a, b)
  claim fits(a) == fits(b) and greatest(a) == greatest(b) and least(a) == least(b)
  claim a.sum() == b.sum() and squared_distances(a) == squared_distances(b)

  permutation_size(a, b)
  prove every value in a { b.has(value) }
  prove every value in b { a.has(value) }
  prove a.sum() == b.sum()
  (count, sum) = (a.size, a.sum())
  permutation_sum(a, b, value => (count * value - sum) * (count * value - sum))
}
