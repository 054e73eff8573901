// Lemmas for the proofs in products.stet.

part of products

// The estimate of a * padded / unit is at most a third too high, and less than 4/3 too low. For an
// `a` of 18 digits, it's at most a twentieth too high.
proof fn estimate_is_close(a: Int, padded: Int, fraction: Int, estimate: Int) {
  require 0 <= a < 10 * unit, fraction >= 0, estimate == a * fraction / (1 << 64)
  require 100 * size(fraction * unit - (padded << 64)) < 56 * unit

  spec remainder = a * padded - estimate * unit
  claim -unit < 3 * remainder < 4 * unit
  claim if a < unit { -unit <= 20 * remainder }

  error = fraction * unit - (padded << 64)
  scaling_keeps_order(100 * error, 56 * unit, a)
  scaling_keeps_order(-56 * unit, 100 * error, a)
}

proof fn low_bits_suffice(a: u64, b: u64, estimate: u64) {
  require size(a * b - estimate * unit) < 1 << 63
  claim Int.wrap(a *% b -% estimate *% unit) == a * b - estimate * unit
}

proof fn change_of_units(a: Int, b: Int, length: Length, exponent: Int, precision: Precision) {
  require pow10(precision - 1) <= a < pow10(precision), b * pow10(18 - length) == pow10(17)
  claim figure(a * b, exponent).has_answer(a, exponent + length - 1, precision)
  claim figure(a * b, exponent).equals(a, exponent + length - 1)

  prove b == pow10(length - 1)

  paper.nearest_is_answer(figure(a * b, exponent), a, 1, exponent + length - 1, a, precision)
}

// Scaling the factor to a fraction of `unit`, and the other by ten, only moves the product's point.
proof fn scaled_product(a: Int, b: Int, length: Length, is_short: Bool, exponent: Int) {
  spec top = (if is_short { 10 * a } else { a }) * (b * pow10(18 - length))

  require a > 0, b > 0, b * pow10(18 - length) >= pow10(17)

  claim figure(a * b, exponent).has_size(top, unit, exponent + length - Int(is_short))
  claim a * b > 0 and (not is_short or top >= a * unit)

  pow10_of_sum(18 - length, length)
}
