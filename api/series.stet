// A series of readings. Taking them never rounds, so it needs no Context.

part of assay

pub const max_readings = 1_000_000_000

// The most digits that a reading can have, once it's written out to its series' place.
pub const max_reading_digits = 27

pub type Count = Int where 0 <= it <= max_readings

// `place` is the finest last place among the readings, and the tally is in units of that place.
pub type Series {
  pub readonly count: Count,
  place: Exponent,
  tally: Tally,
  low: Number,
  high: Number,

  // Only proofs see this. A build doesn't keep it.
  readings: ProofOnly<List<Number>>,
}
  claim @count == @readings.size and @place == ledger.place(@readings)
  claim if @count == 0 { @tally.sum == 0 } else { @tally.values() == ledger.column(@readings) }
  claim if @count > 0 {
    ledger.is_extreme(@low, @readings, -1) and @tally.least == ledger.written_out(@low, @place)
  }
  claim if @count > 0 {
    ledger.is_extreme(@high, @readings, 1) and @tally.greatest == ledger.written_out(@high, @place)
  }

pub fn Series.new() -> Series {
  claim never allocates
  claim terminates
  claim never panics
  claim result.readings.size == 0

  Series { count: 0, place: 0, tally: Tally.of(0), low: zero, high: zero, readings: proof_only([]) }
}

inline fn Series.of(reading: Number) -> Series {
  claim result.readings == [reading]
  claim never panics

  Series {
    count: 1,
    place: reading.exponent,
    tally: Tally.of(reading.coefficient),
    low: reading,
    high: reading,
    readings: proof_only([reading]),
  }
}

// Takes one more reading. It fails as `join` does.
pub fn Series.add(edit self, reading: Number) fails Problem {
  claim never allocates
  claim terminates
  claim never panics
  spec all = old @readings + [reading]
  claim if succeeds { @readings == all and taking_problem(all) is none }
  claim if fails problem { problem == taking_problem(all) and identical(self, old self) }

  @join(Series.of(reading))
}

// Takes all of the other's readings, or none of them if it fails. That's with `:too_many_readings`,
// or else with `:too_many_digits` if a reading of either series is too long at the finer place.
pub inline fn Series.join(edit self, other: Series) fails Problem {
  claim never allocates
  claim terminates
  claim never panics
  spec all = old @readings + other.readings
  claim if succeeds { @readings == all and taking_problem(all) is none }
  claim if fails problem { problem == taking_problem(all) and identical(self, old self) }

  count = Count.of(@count + other.count) else fail :too_many_readings

  // An empty series has no place, and no lowest or highest reading.
  if other.count == 0 { return }
  if @count == 0 {
    self = other
    return
  }

  place = min(@place, other.place)
  proof ledger.joined_column(@readings, other.readings)
  own = @tally.padded(@place - place) else fail :too_many_digits
  others = other.tally.padded(other.place - place) else fail :too_many_digits

  // Between readings of equal value, the one with more places wins.
  keeps_low = (own.least, @low.exponent) <= (others.least, other.low.exponent)
  keeps_high = (-own.greatest, @high.exponent) <= (-others.greatest, other.high.exponent)
  proof ledger.joined_extreme(@low, @readings, other.low, other.readings, -1)
  proof ledger.joined_extreme(@high, @readings, other.high, other.readings, 1)
  self = Series {
    count,
    place,
    tally: own.plus(others),
    low: if keeps_low { @low } else { other.low },
    high: if keeps_high { @high } else { other.high },
    readings: proof_only(@readings + other.readings),
  }
}

// Returns the lowest reading as it was written. Of equal ones, it's the one with the most places.
pub fn Series.lowest(self) -> Number fails Problem {
  claim never allocates
  claim terminates
  claim never panics
  claim if @readings.size == 0 {
    fails :too_few_readings
  } else {
    succeeds and ledger.is_extreme(result, @readings, -1)
  }

  if @count == 0 { fail :too_few_readings }
  @low
}

// Returns the highest reading as it was written. Of equal ones, it's the one with the most places.
pub fn Series.highest(self) -> Number fails Problem {
  claim never allocates
  claim terminates
  claim never panics
  claim if @readings.size == 0 {
    fails :too_few_readings
  } else {
    succeeds and ledger.is_extreme(result, @readings, 1)
  }

  if @count == 0 { fail :too_few_readings }
  @high
}
