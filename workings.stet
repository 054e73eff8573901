// Works a figure of a series out far enough to round it, to any precision or place.
//
// This runs once for a figure and not for each reading, so it goes a digit at a time, as on paper.

import ./assay { Coefficient, Count, max_precision }
import ./digits { power_of_ten, wide_power_of_ten }
import ./rounding { Rounded, odd_if }
import ./wide { Wide }

// The figure digits * 10^exponent. If the true value goes on beyond that, there are at least 20
// digits and the last is made odd, so that rounding can't take it for exact or for a tie.
internal data Working { digits: i128, exponent: Int }

// The least number with 20 digits, which is two more than any answer keeps.
const long_enough: i128 = 10_000_000_000_000_000_000

// Works out sum / count * 10^place.
internal fn quotient(sum: i128, count: Count, place: Int) -> Working {
  var dividend = sum.abs(), exponent = place
  while dividend % count != 0 and dividend < long_enough * count {
    dividend *= 10
    exponent -= 1
  }

  magnitude = odd_if(dividend / count, dividend % count != 0)
  Working { digits: if sum < 0 { -magnitude } else { magnitude }, exponent }
}

// Works out the square root of top / bottom, times 10^place. The root is less than 10^28.
internal fn square_root(top: Wide, bottom: Int, place: Int) -> Working {
  var scaled = top, exponent = place
  var root = whole_root(top, bottom, 0, wide_power_of_ten(28))
  while falls_short(root, scaled, bottom) and root < long_enough {
    scaled = scaled.times(100)
    exponent -= 1
    root = whole_root(scaled, bottom, 10 * root, 10 * root + 10)
  }

  Working { digits: odd_if(root, falls_short(root, scaled, bottom)), exponent }
}

fn falls_short(root: i128, top: Wide, bottom: Int) -> Bool {
  Wide.square(root).times(bottom).is_below(top)
}

// Finds the whole part of the square root of top / bottom, which is in from..to.
fn whole_root(top: Wide, bottom: Int, from: i128, to: i128) -> i128 {
  var low = from, high = to
  while high - low > 1 {
    middle = (low + high) / 2
    if top.is_below(Wide.square(middle).times(bottom)) { high = middle } else { low = middle }
  }

  low
}

// Rounds it, or adds zeros, to end at 10^place. It returns none if no precision has room for that.
internal fn Working.to_place(self, place: Int) -> Rounded? {
  if @digits == 0 {
    return Rounded { coefficient: 0, exponent: place, is_inexact: false }
  }

  if place < @exponent - max_precision { return none }

  // It has at most 37 digits, so it's under a tenth of such a place.
  dropped = place - @exponent
  if dropped > 37 {
    return Rounded { coefficient: 0, exponent: place, is_inexact: true }
  }

  top = try @digits.abs().checked_mul(power_of_ten(max(-dropped, 0)))
  unit = wide_power_of_ten(max(dropped, 0))
  nearest = nearest_quotient(top, unit)
  if nearest >= power_of_ten(max_precision) { return none }

  unsigned = Rounded { coefficient: Int(nearest), exponent: place, is_inexact: top % unit != 0 }
  unsigned.negated_if(@digits < 0)
}

// An odd quotient tips a tie upward.
fn nearest_quotient(top: i128, unit: i128) -> i128 {
  whole = top / unit
  whole + Int(2 * (top % unit) + whole % 2 > unit)
}
