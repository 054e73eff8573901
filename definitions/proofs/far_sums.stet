// Lemmas about rounding a short figure in place of a long one that's near it, for a sum whose
// operands are far apart.

part of paper

// `short` can stand for `long` without its last `count` digits. Either those are all zeros, or the
// two lie between the same two multiples of 10^grid.
pub spec fn is_stand_in(short: Int, long: Int, count: Int, grid: Int) -> Bool {
  below = size(short) / pow10(grid) * pow10(grid)
  count >= 0
    and grid >= 0
    and (short < 0) == (long < 0)
    and (size(long) == size(short) * pow10(count)
      or (below < size(short)
        and below * pow10(count) < size(long) < (below + pow10(grid)) * pow10(count)))
}

// Such a stand-in changes no comparison with a figure that's at least as coarse as the grid.
proof fn stand_in_against(
  short: Int,
  long: Int,
  count: Int,
  grid: Int,
  exponent: Int,
  digits: Int,
  place: Int,
) {
  require is_stand_in(short, long, count, grid), place >= exponent + grid
  claim figure(short, exponent).against(digits, place)
    == figure(long, exponent - count).against(digits, place)

  steps = digits * pow10(place - exponent - grid)
  mark = steps * pow10(grid)
  whole = size(short) / pow10(grid)
  against_at(figure(short, exponent), digits, place, exponent)
  against_at(figure(long, exponent - count), digits, place, exponent - count)
  pow10_of_sum(place - exponent - grid, grid)
  pow10_of_sum(place - exponent, count)
  scaling_keeps_order(size(short), mark, pow10(count))
  scaling_keeps_order(mark, whole * pow10(grid), pow10(count))
  scaling_keeps_order(mark, whole * pow10(grid) + pow10(grid), pow10(count))
}

proof fn stand_in_is_long(short: Int, grid: Int, exponent: Int, precision: Int) {
  require grid >= 0, precision >= 1, size(short) >= pow10(precision + grid)
  claim figure(short, exponent).against(pow10(precision), exponent + grid) >= 0

  pow10_of_sum(precision, grid)
}

// If rounding drops more digits than the grid has, the stand-in changes no answer.
proof fn stand_in_answer(
  short: Int,
  long: Int,
  count: Int,
  grid: Int,
  exponent: Int,
  digits: Int,
  place: Int,
  precision: Int,
) {
  require is_stand_in(short, long, count, grid),
    precision >= 1,
    size(short) >= pow10(precision + grid)
  require figure(short, exponent).has_answer(digits, place, precision)
  claim figure(long, exponent - count).has_answer(digits, place, precision)
  claim figure(long, exponent - count).equals(digits, place)
    == figure(short, exponent).equals(digits, place)

  x = figure(short, exponent)
  n = size(digits)
  least = pow10(precision - 1)
  limit = pow10(precision)
  stand_in_is_long(short, grid, exponent, precision)
  against_larger(x, 10 * n + 5, place - 1, limit, place)
  if place <= exponent + grid { against_coarser(x, limit, place, exponent + grid) }
  stand_in_against(short, long, count, grid, exponent, n, place)
  stand_in_against(short, long, count, grid, exponent, 10 * n - 5, place - 1)
  stand_in_against(short, long, count, grid, exponent, 10 * n + 5, place - 1)
  if place - 1 > exponent + grid {
    stand_in_against(short, long, count, grid, exponent, 100 * least - 5, place - 2)
  } else {
    stand_in_against(short, long, count, grid, exponent, limit, place - 1)
    against_larger(figure(long, exponent - count), 100 * least - 5, place - 2, limit, place - 1)
  }
}

proof fn stand_in_reaches(
  short: Int,
  long: Int,
  count: Int,
  grid: Int,
  exponent: Int,
  limit: Int,
  precision: Int,
) {
  require is_stand_in(short, long, count, grid),
    precision >= 1,
    size(short) >= pow10(precision + grid)
  claim figure(short, exponent).reaches(limit, precision)
    == figure(long, exponent - count).reaches(limit, precision)

  nines = 10 * pow10(precision) - 5
  edge = limit - precision - 1
  if edge >= exponent + grid {
    stand_in_against(short, long, count, grid, exponent, nines, edge)
  } else {
    stand_in_is_long(short, grid, exponent, precision)
    stand_in_against(short, long, count, grid, exponent, pow10(precision), exponent + grid)
    against_larger(
      figure(short, exponent),
      nines,
      exponent + grid - 1,
      pow10(precision),
      exponent + grid,
    )
    against_larger(
      figure(long, exponent - count),
      nines,
      exponent + grid - 1,
      pow10(precision),
      exponent + grid,
    )
    against_coarser(figure(short, exponent), nines, edge, exponent + grid - 1)
    against_coarser(figure(long, exponent - count), nines, edge, exponent + grid - 1)
  }
}

// So the short figure can be rounded in place of the long one.
pub proof fn stand_in_rounds_alike(
  short: Int,
  long: Int,
  count: Int,
  grid: Int,
  exponent: Int,
  precision: Int,
) {
  require is_stand_in(short, long, count, grid),
    precision >= 1,
    size(short) >= pow10(precision + grid)

  claim rounds_alike(figure(short, exponent), figure(long, exponent - count), precision)

  stand_in = figure(short, exponent)
  whole = figure(long, exponent - count)
  prove every digits: Int, place: Int {
    if stand_in.has_answer(digits, place, precision) {
      whole.has_answer(digits, place, precision)
        and whole.equals(digits, place) == stand_in.equals(digits, place)
    }
  } by {
    stand_in_answer(short, long, count, grid, exponent, digits, place, precision)
  }

  stand_in_reaches(short, long, count, grid, exponent, 1000, precision)
  stand_in_reaches(short, long, count, grid, exponent, -999, precision)
}
