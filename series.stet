// A series of readings. Taking them never rounds, so it needs no Context.

part of assay

pub const max_readings = 1_000_000_000

// The most digits that a reading can have, once it's written out to its series' place.
pub const max_reading_digits = 27

pub type Count = Int where 0 <= it <= max_readings

// `place` is the finest last place among the readings, and the tally is in units of that place.
pub type Series {
  pub readonly count: Count,
  place: Exponent,
  tally: Tally,
  low: Number,
  high: Number,
}

pub fn Series.new() -> Series {
  Series { count: 0, place: 0, tally: Tally.of(0), low: zero, high: zero }
}

inline fn Series.of(reading: Number) -> Series {
  Series {
    count: 1,
    place: reading.exponent,
    tally: Tally.of(reading.coefficient),
    low: reading,
    high: reading,
  }
}

// Takes one more reading. It fails as `join` does.
pub fn Series.add(edit self, reading: Number) fails Problem { @join(Series.of(reading)) }

// Takes all of the other's readings, or none of them if it fails. That's with `:too_many_readings`,
// or else with `:too_many_digits` if a reading of either series is too long at the finer place.
pub inline fn Series.join(edit self, other: Series) fails Problem {
  count = Count.of(@count + other.count) else fail :too_many_readings

  // An empty series has no place, and no lowest or highest reading.
  if other.count == 0 { return }
  if @count == 0 {
    self = other
    return
  }

  place = min(@place, other.place)
  own = @tally.padded(@place - place) else fail :too_many_digits
  others = other.tally.padded(other.place - place) else fail :too_many_digits

  // Between readings of equal value, the one with more places wins.
  keeps_low = (own.least, @low.exponent) <= (others.least, other.low.exponent)
  keeps_high = (-own.greatest, @high.exponent) <= (-others.greatest, other.high.exponent)
  self = Series {
    count,
    place,
    tally: own.plus(others),
    low: if keeps_low { @low } else { other.low },
    high: if keeps_high { @high } else { other.high },
  }
}

// Returns the lowest reading as it was written. Of equal ones, it's the one with the most places.
pub fn Series.lowest(self) -> Number fails Problem {
  if @count == 0 { fail :too_few_readings }
  @low
}

// Returns the highest reading as it was written. Of equal ones, it's the one with the most places.
pub fn Series.highest(self) -> Number fails Problem {
  if @count == 0 { fail :too_few_readings }
  @high
}
