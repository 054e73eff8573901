// Works a figure out just far enough to round it: a long text, a long sum or product, or a series'
// quotient or square root.

part proofs/workings

import ./assay { Count, Exponent, max_precision }
import ./digits { power_of_ten, wide_power_of_ten }
import ./definitions/paper { Exact, figure, size }
import ./wide { Wide }

// The figure digits * 10^exponent, on its way to being rounded. It's either the true value, or
// that value cut short at least two digits beyond any that will be kept, by way of `odd_if`. The
// claims say that the true value `is_worked_to` it.
internal data Working { digits: i128, exponent: Int }

// A working's digits never go beyond this, which is room for a product of two numbers, or for a sum
// whose operands are 18 places apart. An i128 holds one digit more.
pub const max_working_digits = 2 * max_precision + 1

internal spec fn Working.is_bounded(self) -> Bool {
  size(@digits) < pow10(max_working_digits) and has_headroom(@exponent)
}

// Rounding moves an exponent by a few dozen at most, so one of these can't overflow.
pub spec fn has_headroom(exponent: Int) -> Bool { size(exponent) <= 1 << 60 }

// The least number with 20 digits, which is two more than any answer keeps.
const long_enough: i128 = i128(10.pow(max_precision)) * 10

// Digits that are cut off only matter in whether they were all zeros. If they weren't, this makes
// the last one that's left odd. That can't be 0, so rounding won't take the figure for exact or for
// a tie. It's less than one from the true value, so it's still on the same side of every tie.
inline fn odd_if(magnitude: i128, has_more: Bool) -> i128 {
  magnitude + Int(has_more and magnitude % 2 == 0)
}

// Cuts off its last `count` digits.
internal inline fn Working.cut_short(self, count: Int) -> Working {
  proved require @digits >= 0, has_headroom(@exponent), 1 <= count <= 18
  claim result.exponent == @exponent + count
  claim every precision: Int {
    if precision >= 1 and result.digits >= pow10(precision + 1) {
      figure(@digits, @exponent).is_worked_to(result.digits, result.exponent, precision)
    }
  }

  claim never panics

  unit = power_of_ten(count)
  Working { digits: odd_if(@digits / unit, @digits % unit != 0), exponent: @exponent + count }
}

// Writes a digit on its end. Once it's long enough, the digit is cut off instead.
internal inline fn Working.followed_by(self, digit: u8) -> Working {
  if @digits < long_enough {
    return Working { digits: @digits * 10 + digit, exponent: @exponent }
  }

  Working { digits: odd_if(@digits, digit != 0), exponent: @exponent + 1 }
}

internal inline fn Working.negated_if(self, is_negative: Bool) -> Working {
  Working { ..self, digits: if is_negative { -@digits } else { @digits } }
}

// Works out sum / count * 10^place. Like `square_root`, it runs once for a figure and not for each
// reading, so it goes a digit at a time, as on paper.
internal fn quotient(sum: i128, count: Count, place: Exponent) -> Working {
  proved require count > 0, size(sum) <= pow10(36)
  spec exact = Exact { ..figure(sum, place), denominator: count }
  claim exact.is_worked_to(result.digits, result.exponent, 18)
  claim result.is_bounded()
  claim never panics
  claim terminates

  var dividend = sum.abs(), exponent = place
  while dividend % count != 0 and dividend < long_enough * count {
    invariant place - 28 <= exponent <= place and dividend <= pow10(36)
    invariant exponent == place or dividend % count != 0 or dividend / count % 10 != 0
    decreases exponent - place + 28

    prove pow10(place - exponent) <= dividend < pow10(28)
    dividend *= 10
    exponent -= 1
  }

  proof quotient_is_between(exact, dividend, exponent)
  Working { digits: odd_if(dividend / count, dividend % count != 0), exponent }.negated_if(sum < 0)
}

// Works out the square root of top / bottom, times 10^place. The root is less than 10^28.
internal fn square_root(top: Wide, bottom: Int, place: Exponent) -> Working {
  proved require 0 < bottom <= pow10(18), 0 <= top.value() < pow10(56) * bottom
  claim root_of(top.value(), bottom, place).is_worked_to(result.digits, result.exponent, 18)
  claim result.is_bounded()
  claim never panics
  claim terminates

  var scaled = top, exponent = place
  var root = whole_root(top, bottom, 0, wide_power_of_ten(28))
  while falls_short(root, scaled, bottom) and root < long_enough {
    invariant place - 28 <= exponent <= place and root < pow10(28)
    invariant scaled.value() == top.value() * pow10(2 * (place - exponent))
    invariant is_between(root, root + 1, scaled.value(), bottom)
    invariant exponent == place or root * root * bottom < scaled.value() or root % 10 != 0
    decreases exponent - place + 28

    proof square_bound(root + 1, pow10(19), bottom)
    prove pow10(2 * (place - exponent + 1)) == 100 * pow10(2 * (place - exponent))
    scaled = scaled.times(100)
    exponent -= 1
    root = whole_root(scaled, bottom, 10 * root, 10 * root + 10)
  }

  proof root_is_between(top.value(), bottom, place, scaled.value(), root, exponent)
  Working { digits: odd_if(root, falls_short(root, scaled, bottom)), exponent }
}

spec fn root_of(top: Int, bottom: Int, place: Int) -> Exact {
  Exact { ..figure(top, place), denominator: bottom, is_root: true }
}

// The square root of top / bottom is in low..high.
spec fn is_between(low: Int, high: Int, top: Int, bottom: Int) -> Bool {
  0 <= low < high and low * low * bottom <= top < high * high * bottom
}

fn falls_short(root: i128, top: Wide, bottom: Int) -> Bool {
  proved require 0 < bottom <= pow10(18), 0 <= root <= pow10(28)
  claim result == (root * root * bottom < top.value())
  claim never panics

  Wide.square(root).times(bottom).is_below(top)
}

// Finds the whole part of the square root of top / bottom, which is in from..to.
fn whole_root(top: Wide, bottom: Int, from: i128, to: i128) -> i128 {
  proved require 0 < bottom <= pow10(18), to <= pow10(28), is_between(from, to, top.value(), bottom)
  claim from <= result < to and is_between(result, result + 1, top.value(), bottom)
  claim never panics
  claim terminates

  var low = from, high = to
  while high - low > 1 {
    invariant from <= low and high <= to and is_between(low, high, top.value(), bottom)
    decreases high - low

    middle = (low + high) / 2
    proof square_bound(middle, pow10(28), bottom)
    if top.is_below(Wide.square(middle).times(bottom)) { high = middle } else { low = middle }
  }

  low
}
