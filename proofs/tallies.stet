// Lemmas for the proofs in tallies.stet.

part of tallies

proof fn sums_are_bounded(values: [Int], largest: Int) {
  require values.size <= pow10(9), 0 <= largest < pow10(27)
  require every value in values { size(value) <= largest }
  claim are_within(largest, values.sum(), sum_of_squares(values))
  claim size(values.sum()) <= pow10(36) and 0 <= sum_of_squares(values) <= pow10(63)
  claim sum_of_squares(values) <= values.size * pow10(54)

  prove every value in values { 0 <= value * value <= largest * largest }
  prove size(values.sum()) <= values.size * largest
  prove 0 <= sum_of_squares(values) <= values.size * (largest * largest)

  mul_monotonic(largest * largest, pow10(54), values.size)
}

proof fn within_limits(largest: Int, sum: Int, squares: Int) {
  require 0 <= largest < pow10(27), are_within(largest, sum, squares)
  claim size(sum) <= pow10(36) and 0 <= squares <= pow10(63)

  // Without these steps, the search is too long for a program that imports the package.
  prove size(sum) <= pow10(9) * largest and 0 <= squares <= pow10(9) * largest * largest by {
    unfold are_within(largest, sum, squares)
  }

  // A square has twice the digits at most.
  prove largest * largest <= pow10(54) by { mul_monotonic(largest, pow10(27), largest) }

  // The prover is slow to work out so large a power by itself.
  pow10_of_sum(9, 54)
}

// If the outermost values have room for the zeros, then so do the sums.
proof fn scaling_fits(least: Int, greatest: Int, sum: Int, squares: Int, zeros: Int) {
  spec largest = max(-least, greatest)
  spec scale = pow10(zeros)

  require zeros >= 0, least <= greatest, largest < pow10(27 - zeros)
  require are_within(largest, sum, squares)

  claim -pow10(27) < least * scale <= greatest * scale < pow10(27)
  claim are_within(max(-(least * scale), greatest * scale), sum * scale, squares * scale * scale)
  claim size(sum * scale) <= pow10(36)
  claim 0 <= squares * scale <= squares * scale * scale <= pow10(63)

  room_for_zeros(largest, zeros)
  within_limits(largest * scale, sum * scale, squares * scale * scale)
}

proof fn scaled_sums(values: [Int], scale: Int) {
  claim scaled(values, scale).sum() == values.sum() * scale
  claim sum_of_squares(scaled(values, scale)) == sum_of_squares(values) * scale * scale
}

// Scaling keeps the values in order, so they all fit if the outermost do.
proof fn scaled_span(values: [Int], least: Int, greatest: Int, zeros: Int) {
  require spans(values, least, greatest), zeros >= 0

  spec scale = pow10(zeros)
  claim least <= greatest
  claim spans(scaled(values, scale), least * scale, greatest * scale)
  claim fits(scaled(values, scale)) == (max(-least, greatest) < pow10(27 - zeros))

  room_for_zeros(least, zeros)
  room_for_zeros(greatest, zeros)
}

proof fn room_for_zeros(value: Int, zeros: Int) {
  require zeros >= 0
  claim (size(value * pow10(zeros)) < pow10(27)) == (size(value) < pow10(27 - zeros))
}

proof fn squares_expand(values: [Int], count: Int, total: Int) {
  spec squared = values.sum(value => (count * value - total) * (count * value - total))
  claim squared >= 0
  claim squared
    == count * count * sum_of_squares(values)
      - 2 * count * total * values.sum()
      + values.size * total * total
}

// The two sums are enough to find how far the values are from their mean.
proof fn distances_from_sums(values: [Int]) {
  require values.size > 0

  spec scatter = values.size * sum_of_squares(values) - values.sum() * values.sum()
  claim ledger.squared_distances(values) == values.size * scatter and scatter >= 0

  squares_expand(values, values.size, values.sum())
}
