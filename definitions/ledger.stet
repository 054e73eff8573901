// What working on paper gives for a list of readings, for the claims to use. Like paper.stet, it
// isn't compiled, and shares no code or constant with the package. It only reads a Number's fields.

part proofs/ledger

import ../assay { Number }
import ./paper { Exact, figure, size }

// The finest last place among the readings, zeros included.
pub spec fn place(readings: [Number]) -> Int {
  opaque

  claim every reading in readings { result <= reading.exponent }
  claim if readings.size == 0 {
    result == 0
  } else {
    any reading in readings { result == reading.exponent }
  }

  latest = readings.last() else return 0
  if readings.size == 1 { return latest.exponent }
  min(place(readings[..readings.size - 1]), latest.exponent)
}

// The reading's digits, when it's written out with zeros as far as 10^last.
pub spec fn written_out(reading: Number, last: Int) -> Int {
  reading.coefficient * pow10(reading.exponent - last)
}

pub spec fn column_to(readings: [Number], last: Int) -> [Int] {
  readings.map(reading => written_out(reading, last))
}

// The readings, all written out to their place.
pub spec fn column(readings: [Number]) -> [Int] { column_to(readings, place(readings)) }

pub spec fn fits(values: [Int]) -> Bool {
  every value in values { size(value) < pow10(27) }
}

// It's one of the readings, none is beyond it, and none of equal value has more places. `side` is
// -1 for the lowest, and 1 for the highest.
pub spec fn is_extreme(reading: Number, readings: [Number], side: Int) -> Bool {
  readings.has(reading) and every other in readings { outranks(reading, other, side) }
}

pub spec fn outranks(a: Number, b: Number, side: Int) -> Bool {
  opaque

  last = min(a.exponent, b.exponent)
  order = paper.order(written_out(a, last), written_out(b, last))
  order == side or (order == 0 and a.exponent <= b.exponent)
}

// Each figure is written out to the readings' place.
pub spec fn total(readings: [Number]) -> Exact { figure(column(readings).sum(), place(readings)) }

pub spec fn range(readings: [Number]) -> Exact {
  figure(greatest(column(readings)) - least(column(readings)), place(readings))
}

pub spec fn mean(readings: [Number]) -> Exact {
  Exact { ..total(readings), denominator: readings.size }
}

pub spec fn standard_deviation(readings: [Number]) -> Exact {
  count = readings.size
  Exact {
    ..figure(squared_distances(column(readings)), place(readings)),
    denominator: count * count * (count - 1),
    is_root: true,
  }
}

// Adds up the squares of the values' distances from the mean. Each distance is multiplied by the
// count, to keep it whole.
pub spec fn squared_distances(values: [Int]) -> Int {
  opaque

  count = values.size
  sum = values.sum()
  values.sum(value => (count * value - sum) * (count * value - sum))
}

spec fn least(values: [Int]) -> Int {
  opaque

  claim values.size == 0 or values.has(result)
  claim every value in values { result <= value }

  last = values.last() else return 0
  if values.size == 1 { last } else { min(least(values[..values.size - 1]), last) }
}

spec fn greatest(values: [Int]) -> Int {
  opaque

  claim values.size == 0 or values.has(result)
  claim every value in values { result >= value }

  last = values.last() else return 0
  if values.size == 1 { last } else { max(greatest(values[..values.size - 1]), last) }
}
