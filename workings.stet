// Works a figure of a series out far enough to round it, to any precision or place.
//
// This runs once for a figure and not for each reading, so it goes a digit at a time, as on paper.

import ./assay { Count }
import ./rounding { odd_if }

// The figure digits * 10^exponent. If the true value goes on beyond that, there are at least 20
// digits and the last is made odd, so that rounding can't take it for exact or for a tie.
internal data Working { digits: i128, exponent: Int }

// The least number with 20 digits, which is two more than any answer keeps.
const long_enough: i128 = 10_000_000_000_000_000_000

// Works out sum / count * 10^place.
internal fn quotient(sum: i128, count: Count, place: Int) -> Working {
  var dividend = sum.abs(), exponent = place
  while dividend % count != 0 and dividend < long_enough * count {
    dividend *= 10
    exponent -= 1
  }

  magnitude = odd_if(dividend / count, dividend % count != 0)
  Working { digits: if sum < 0 { -magnitude } else { magnitude }, exponent }
}
