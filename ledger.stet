// What working on paper gives for a list of readings, for the claims to use. Like paper.stet, it
// isn't compiled, and shares no code or constant with the package. It only reads a Number's fields.

part proofs/ledger

import ./assay { Number }
import ./paper { size }

// The finest last place among the readings, zeros included.
pub spec fn place(readings: [Number]) -> Int {
  opaque

  claim every reading in readings { result <= reading.exponent }
  claim if readings.size == 0 {
    result == 0
  } else {
    any reading in readings { result == reading.exponent }
  }

  latest = readings.last() else return 0
  if readings.size == 1 { return latest.exponent }
  min(place(readings[..readings.size - 1]), latest.exponent)
}

// The reading's digits, when it's written out with zeros as far as 10^last.
pub spec fn written_out(reading: Number, last: Int) -> Int {
  reading.coefficient * pow10(reading.exponent - last)
}

pub spec fn column_to(readings: [Number], last: Int) -> [Int] {
  readings.map(reading => written_out(reading, last))
}

// The readings, all written out to their place.
pub spec fn column(readings: [Number]) -> [Int] { column_to(readings, place(readings)) }

pub spec fn fits(values: [Int]) -> Bool {
  every value in values { size(value) < pow10(27) }
}

// It's one of the readings, none is beyond it, and none of equal value has more places. `side` is
// -1 for the lowest, and 1 for the highest.
pub spec fn is_extreme(reading: Number, readings: [Number], side: Int) -> Bool {
  readings.has(reading) and every other in readings { outranks(reading, other, side) }
}

pub spec fn outranks(a: Number, b: Number, side: Int) -> Bool {
  opaque

  last = min(a.exponent, b.exponent)
  order = paper.order(written_out(a, last), written_out(b, last))
  order == side or (order == 0 and a.exponent <= b.exponent)
}

// Adds up the squares of the values' distances from the mean. Each distance is multiplied by the
// count, to keep it whole.
pub spec fn squared_distances(values: [Int]) -> Int {
  opaque

  count = values.size
  total = values.sum()
  values.sum(value => (count * value - total) * (count * value - total))
}
