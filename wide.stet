// Whole numbers of up to 74 digits, for the squares behind a standard deviation. None is negative.

import ./definitions/paper { size }

const half_base: i128 = 1 << 60
const base: i128 = half_base * half_base

type Limb = i128 where 0 <= it < base
type HalfLimb = i128 where 0 <= it < half_base

// The value high * base + low. The base leaves an i128 room for carries.
internal type Wide { high: i128, low: Limb }

internal spec fn Wide.value(self) -> Int {
  opaque

  @high * base + @low
}

internal inline fn Wide.square(n: i128) -> Wide {
  proved require size(n) <= pow10(36)
  claim result.value() == n * n
  claim never panics

  product(n.abs(), n.abs())
}

// Long multiplication, with each factor cut in two.
inline fn product(a: Limb, b: Limb) -> Wide {
  claim result.value() == a * b
  claim never panics

  (a_high, a_low) = halves(a)
  (b_high, b_low) = halves(b)
  middle = a_high * b_low + a_low * b_high
  low = a_low * b_low + middle % half_base * half_base
  Wide { high: a_high * b_high + middle / half_base + low / base, low: low % base }
}

inline fn halves(n: Limb) -> (HalfLimb, HalfLimb) { (n / half_base, n % half_base) }

internal inline fn Wide.times(self, factor: i128) -> Wide {
  proved require @value() >= 0, 0 <= factor <= pow10(36), @value() * factor <= pow10(74)
  claim result.value() == @value() * factor
  claim never panics

  lower = product(@low, factor)
  Wide { high: @high * factor + lower.high, low: lower.low }
}

internal inline fn Wide.plus(self, other: Wide) -> Wide {
  proved require @value() >= 0, other.value() >= 0, @value() + other.value() <= pow10(74)
  claim result.value() == @value() + other.value()
  claim never panics

  low = @low + other.low
  Wide { high: @high + other.high + low / base, low: low % base }
}

internal fn Wide.minus(self, other: Wide) -> Wide {
  proved require 0 <= other.value() <= @value()
  claim result.value() == @value() - other.value()
  claim never panics

  borrow = Int(@low < other.low)
  Wide { high: @high - other.high - borrow, low: @low + borrow * base - other.low }
}

internal fn Wide.is_below(self, other: Wide) -> Bool {
  claim result == (@value() < other.value())

  (@high, @low) < (other.high, other.low)
}
