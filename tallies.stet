// What a series keeps in place of its readings, which are whole numbers here.

part proofs/tallies

import ./assay { Count, max_reading_digits }
import ./digits { wide_power_of_ten }
import ./definitions/ledger { fits, scaled }
import ./definitions/paper { size }
import ./wide { Wide }

// A billion values of 27 digits add up to 36 digits at most, and their squares to 63.
internal type Tally {
  internal readonly least: i128,
  internal readonly greatest: i128,
  internal readonly sum: i128,
  squares: Wide,
  column: ProofOnly<Column>,
}
  claim @column.values.size <= pow10(9) and fits(@column.values)
  claim spans(@column.values, @least, @greatest)
  claim @sum == @column.values.sum() and @squares.value() == sum_of_squares(@column.values)

  // These follow from the above, but a proof that a call never panics can't look at the column.
  claim are_within(max(-@least, @greatest), @sum, @squares.value())
  claim -pow10(27) < @least <= @greatest < pow10(27)
  claim size(@sum) <= pow10(36) and 0 <= @squares.value() <= pow10(63)

// The values behind a tally, which only proofs see.
spec data Column { values: List<Int> }

internal spec fn Tally.values(self) -> [Int] { @column.values }

spec fn spans(values: [Int], least: Int, greatest: Int) -> Bool {
  values.has(least)
    and values.has(greatest)
    and every value in values { least <= value <= greatest }
}

// Neither sum is more than a billion values of that size would give.
spec fn are_within(largest: Int, sum: Int, squares: Int) -> Bool {
  opaque

  size(sum) <= pow10(9) * largest and 0 <= squares <= pow10(9) * largest * largest
}

spec fn sum_of_squares(values: [Int]) -> Int { values.sum(value => value * value) }

internal inline fn Tally.of(value: Int) -> Tally {
  claim result.values() == [value] and result.least == value and result.greatest == value
  claim never panics

  Tally {
    least: value,
    greatest: value,
    sum: value,
    squares: Wide.square(value),
    column: proof_only(Column { values: [value] }),
  }
}

// Puts zeros on the end of every value. It returns none if one would have too many digits.
internal inline fn Tally.padded(self, zeros: Int) -> Tally? {
  proved require zeros >= 0
  spec longer = scaled(@values(), pow10(zeros))
  claim (result is not none) == fits(longer)
  claim if result is some(tally) {
    tally.values() == longer
      and tally.least == @least * pow10(zeros)
      and tally.greatest == @greatest * pow10(zeros)
  }

  claim never panics

  proof scaled_span(@values(), @least, @greatest, zeros)

  largest = max(-@least, @greatest)
  if zeros == 0 or largest == 0 { return self }

  if zeros > max_reading_digits { return none }
  if largest >= wide_power_of_ten(max_reading_digits - zeros) { return none }

  scale = wide_power_of_ten(zeros)
  proof scaled_sums(@values(), scale)
  proof scaling_fits(@least, @greatest, @sum, @squares.value(), zeros)
  Tally {
    least: @least * scale,
    greatest: @greatest * scale,
    sum: @sum * scale,
    squares: @squares.times(scale).times(scale),
    column: proof_only(Column { values: longer }),
  }
}

internal inline fn Tally.plus(self, other: Tally) -> Tally {
  proved require @values().size + other.values().size <= pow10(9)
  claim result.values() == @values() + other.values()
  claim result.least == min(@least, other.least)
    and result.greatest == max(@greatest, other.greatest)
  claim never panics

  proof sums_are_bounded(
    @values() + other.values(),
    max(max(-@least, @greatest), max(-other.least, other.greatest)),
  )
  Tally {
    least: min(@least, other.least),
    greatest: max(@greatest, other.greatest),
    sum: @sum + other.sum,
    squares: @squares.plus(other.squares),
    column: proof_only(Column { values: @values() + other.values() }),
  }
}

// The sample variance times count * (count - 1), which makes it a whole number.
internal fn Tally.scatter(self, count: Count) -> Wide {
  proved require count == @values().size
  claim count * result.value() == ledger.squared_distances(@values())
  claim 0 <= result.value() <= count * count * pow10(54)
  claim never panics

  proof sums_are_bounded(@values(), max(-@least, @greatest))
  proof distances_from_sums(@values())
  proof mul_monotonic(@squares.value(), count * pow10(54), count)

  @squares.times(count).minus(Wide.square(@sum))
}
