// What a series keeps in place of its readings, which are whole numbers here.

import ./assay { Count, max_reading_digits }
import ./digits { wide_power_of_ten }
import ./wide { Wide }

// A billion values of 27 digits add up to 36 digits at most, and their squares to 63.
internal data Tally { least: i128, greatest: i128, sum: i128, squares: Wide }

internal inline fn Tally.of(value: Int) -> Tally {
  Tally { least: value, greatest: value, sum: value, squares: Wide.square(value) }
}

// Puts zeros on the end of every value. It returns none if one would have too many digits.
internal inline fn Tally.padded(self, zeros: Int) -> Tally? {
  largest = max(-@least, @greatest)
  if zeros == 0 or largest == 0 { return self }
  if zeros > max_reading_digits { return none }
  if largest >= wide_power_of_ten(max_reading_digits - zeros) { return none }

  scale = wide_power_of_ten(zeros)
  Tally {
    least: @least * scale,
    greatest: @greatest * scale,
    sum: @sum * scale,
    squares: @squares.times(scale).times(scale),
  }
}

internal inline fn Tally.plus(self, other: Tally) -> Tally {
  Tally {
    least: min(@least, other.least),
    greatest: max(@greatest, other.greatest),
    sum: @sum + other.sum,
    squares: @squares.plus(other.squares),
  }
}

// The sample variance times count * (count - 1), which makes it a whole number.
internal fn Tally.scatter(self, count: Count) -> Wide {
  @squares.times(count).minus(Wide.square(@sum))
}
