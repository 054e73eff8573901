// Works a figure of a series out far enough to round it, to any precision or place.
//
// This runs once for a figure and not for each reading, so it goes a digit at a time, as on paper.

part proofs/workings

import ./assay { Count, Exponent }
import ./digits { wide_power_of_ten }
import ./paper { Exact, figure, size }
import ./rounding { odd_if }
import ./wide { Wide }

// The figure digits * 10^exponent. If the true value goes on beyond that, there are at least 20
// digits and the last is made odd, so that rounding can't take it for exact or for a tie.
internal data Working { digits: i128, exponent: Int }

internal spec fn Working.is_bounded(self) -> Bool {
  size(@digits) < pow10(37) and size(@exponent) < 2000
}

// The least number with 20 digits, which is two more than any answer keeps.
const long_enough: i128 = 10_000_000_000_000_000_000

// Works out sum / count * 10^place.
internal fn quotient(sum: i128, count: Count, place: Exponent) -> Working {
  proved require count > 0, size(sum) <= pow10(36)
  spec exact = Exact { ..figure(sum, place), denominator: count }
  claim exact.is_worked_to(result.digits, result.exponent)
  claim result.is_bounded()
  claim never panics
  claim terminates

  var dividend = sum.abs(), exponent = place
  while dividend % count != 0 and dividend < long_enough * count {
    invariant place - 28 <= exponent <= place and dividend <= pow10(36)
    invariant exponent == place or dividend % count != 0 or dividend / count % 10 != 0
    decreases exponent - place + 28

    prove pow10(place - exponent) <= dividend < pow10(28)
    dividend *= 10
    exponent -= 1
  }

  proof quotient_is_between(exact, dividend, exponent)
  magnitude = odd_if(dividend / count, dividend % count != 0)
  Working { digits: if sum < 0 { -magnitude } else { magnitude }, exponent }
}

// Works out the square root of top / bottom, times 10^place. The root is less than 10^28.
internal fn square_root(top: Wide, bottom: Int, place: Exponent) -> Working {
  proved require 0 < bottom <= pow10(18), 0 <= top.value() < pow10(56) * bottom
  claim root_of(top.value(), bottom, place).is_worked_to(result.digits, result.exponent)
  claim result.is_bounded()
  claim never panics
  claim terminates

  var scaled = top, exponent = place
  var root = whole_root(top, bottom, 0, wide_power_of_ten(28))
  while falls_short(root, scaled, bottom) and root < long_enough {
    invariant place - 28 <= exponent <= place and root < pow10(28)
    invariant scaled.value() == top.value() * pow10(2 * (place - exponent))
    invariant is_between(root, root + 1, scaled.value(), bottom)
    invariant exponent == place or root * root * bottom < scaled.value() or root % 10 != 0
    decreases exponent - place + 28

    proof square_bound(root + 1, pow10(19), bottom)
    prove pow10(2 * (place - exponent + 1)) == 100 * pow10(2 * (place - exponent))
    scaled = scaled.times(100)
    exponent -= 1
    root = whole_root(scaled, bottom, 10 * root, 10 * root + 10)
  }

  proof root_is_between(top.value(), bottom, place, scaled.value(), root, exponent)
  Working { digits: odd_if(root, falls_short(root, scaled, bottom)), exponent }
}

spec fn root_of(top: Int, bottom: Int, place: Int) -> Exact {
  Exact { ..figure(top, place), denominator: bottom, is_root: true }
}

// The square root of top / bottom is in low..high.
spec fn is_between(low: Int, high: Int, top: Int, bottom: Int) -> Bool {
  0 <= low < high and low * low * bottom <= top < high * high * bottom
}

fn falls_short(root: i128, top: Wide, bottom: Int) -> Bool {
  proved require 0 < bottom <= pow10(18), 0 <= root <= pow10(28)
  claim result == (root * root * bottom < top.value())
  claim never panics

  Wide.square(root).times(bottom).is_below(top)
}

// Finds the whole part of the square root of top / bottom, which is in from..to.
fn whole_root(top: Wide, bottom: Int, from: i128, to: i128) -> i128 {
  proved require 0 < bottom <= pow10(18), to <= pow10(28), is_between(from, to, top.value(), bottom)
  claim from <= result < to and is_between(result, result + 1, top.value(), bottom)
  claim never panics
  claim terminates

  var low = from, high = to
  while high - low > 1 {
    invariant from <= low and high <= to and is_between(low, high, top.value(), bottom)
    decreases high - low

    middle = (low + high) / 2
    proof square_bound(middle, pow10(28), bottom)
    if top.is_below(Wide.square(middle).times(bottom)) { high = middle } else { low = middle }
  }

  low
}
