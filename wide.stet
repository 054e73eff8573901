// Whole numbers of up to 74 digits, for the squares behind a standard deviation. None is negative.

const half_base: i128 = 1 << 60
const base: i128 = half_base * half_base

type Limb = i128 where 0 <= it < base

// The value high * base + low. The base leaves an i128 room for carries.
internal type Wide { high: i128, low: Limb }

internal inline fn Wide.square(n: i128) -> Wide { product(n.abs(), n.abs()) }

// Long multiplication, with each factor cut in two.
inline fn product(a: Limb, b: Limb) -> Wide {
  (a_high, a_low) = (a / half_base, a % half_base)
  (b_high, b_low) = (b / half_base, b % half_base)
  middle = a_high * b_low + a_low * b_high
  low = a_low * b_low + middle % half_base * half_base
  Wide { high: a_high * b_high + middle / half_base + low / base, low: low % base }
}

internal inline fn Wide.times(self, factor: i128) -> Wide {
  lower = product(@low, factor)
  Wide { high: @high * factor + lower.high, low: lower.low }
}

internal inline fn Wide.plus(self, other: Wide) -> Wide {
  low = @low + other.low
  Wide { high: @high + other.high + low / base, low: low % base }
}

internal fn Wide.minus(self, other: Wide) -> Wide {
  borrow = Int(@low < other.low)
  Wide { high: @high - other.high - borrow, low: @low + borrow * base - other.low }
}

internal fn Wide.is_below(self, other: Wide) -> Bool { (@high, @low) < (other.high, other.low) }
