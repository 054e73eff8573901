// Adding, subtracting, multiplying and dividing.
//
// Each operation uses all the digits of its operands, even if they have more than the precision,
// and rounds once. One that fails leaves the flag as it was.

part of assay

// The sum has as many places as the finer of the two, if the precision has room for them.
pub inline fn Context.add(edit self, a: Number, b: Number) -> Number fails Problem {
  claim never allocates
  claim terminates
  claim never panics
  claim if succeeds { result.fits(@precision) }
  spec exact = paper.sum(a.coefficient, a.exponent, b.coefficient, b.exponent)
  claim if succeeds { @has_answered(exact, result, old self) }
  claim if fails problem { @has_refused(exact, problem, old self) }

  limit = power_of_ten(@precision)
  exponent = min(a.exponent, b.exponent)
  if aligned(a, b) is some((left, right))
      and left.checked_add(right) is some(coefficient)
      and -limit < coefficient < limit
      and is_clear_of_edges(exponent) {
    proof paper.answer_range(figure(coefficient, exponent), coefficient, exponent, @precision)
    proof clear_of_edges(coefficient, exponent)
    return Number { coefficient, exponent }
  }

  @add_in_general(a, b)
}

pub inline fn Context.subtract(edit self, a: Number, b: Number) -> Number fails Problem {
  claim never allocates
  claim terminates
  claim never panics
  claim if succeeds { result.fits(@precision) }
  spec exact = paper.sum(a.coefficient, a.exponent, -b.coefficient, b.exponent)
  claim if succeeds { @has_answered(exact, result, old self) }
  claim if fails problem { @has_refused(exact, problem, old self) }

  @add(a, Number { coefficient: -b.coefficient, exponent: b.exponent })
}

// Adds any two numbers, even if their sum has to be rounded or is near the edge of the range.
fn Context.add_in_general(edit self, a: Number, b: Number) -> Number fails Problem {
  spec exact = paper.sum(a.coefficient, a.exponent, b.coefficient, b.exponent)
  claim if succeeds { @has_answered(exact, result, old self) }
  claim if fails problem { @has_refused(exact, problem, old self) }

  (coarse, fine) = if a.exponent > b.exponent { (a, b) } else { (b, a) }
  gap = coarse.exponent - fine.exponent
  if gap > max_precision { return @add_far_apart(coarse, fine) }
  sum = i128(coarse.coefficient) * power_of_ten(gap) + fine.coefficient
  @round_once(Working { digits: sum, exponent: fine.exponent })
}

// Adds two numbers whose exact sum may be too long for an i128.
fn Context.add_far_apart(edit self, coarse: Number, fine: Number) -> Number fails Problem {
  proved require coarse.exponent - fine.exponent > max_precision
  spec exact = paper.sum(coarse.coefficient, coarse.exponent, fine.coefficient, fine.exponent)
  claim if succeeds { @has_answered(exact, result, old self) }
  claim if fails problem { @has_refused(exact, problem, old self) }

  if coarse.coefficient == 0 { return @round_once(fine.as_working()) }

  // The coarse number is written out as far as a working allows. If that doesn't reach the fine
  // one's last place, then the fine one is less than half of any digit that will be kept, and only
  // its sign can affect the rounding.
  gap = coarse.exponent - fine.exponent
  shift = min(gap, max_working_digits - count_digits(coarse.coefficient.abs()))
  tail = if shift == gap { fine.coefficient } else { fine.coefficient.sign() }
  proof far_sum_rounds_alike(
    coarse.coefficient, fine.coefficient, gap, shift, tail, coarse.exponent, @precision,
  )
  sum = wide_power_of_ten(shift) * coarse.coefficient + tail
  @round_once(Working { digits: sum, exponent: coarse.exponent - shift })
}

// The product has as many places as the two have together, if the precision has room for them.
pub inline fn Context.multiply(edit self, a: Number, b: Number) -> Number fails Problem {
  claim never allocates
  claim terminates
  claim never panics
  claim if succeeds { result.fits(@precision) }
  spec exact = paper.product(a.coefficient, a.exponent, b.coefficient, b.exponent)
  claim if succeeds { @has_answered(exact, result, old self) }
  claim if fails problem { @has_refused(exact, problem, old self) }

  @accept(products.multiply(a.coefficient, b.coefficient, a.exponent + b.exponent, @precision))
}

// An inexact quotient has the full precision. An exact one keeps zeros only as far as long division
// would write them, so 2.40 / 2 is 1.20, 1 / 4 is 0.25 and 6 / 0.02 is 300.
pub inline fn Context.divide(edit self, a: Number, b: Number) -> Number fails Problem {
  claim never allocates
  claim terminates
  claim never panics
  claim if succeeds { result.fits(@precision) }
  claim (fails :division_by_zero) == (b.coefficient == 0)
  spec exact = paper.quotient(a.coefficient, a.exponent, b.coefficient, b.exponent)
  claim if succeeds { @has_answered(exact, result, old self) }
  claim if fails problem and b.coefficient != 0 { @has_refused(exact, problem, old self) }
  claim if fails { self == old self }

  // Testing the signs is quicker than removing and restoring them, and masses are seldom negative.
  if a.coefficient > 0 and b.coefficient > 0 { return @accept(divide_magnitudes(a, b, @precision)) }

  if b.coefficient == 0 { fail :division_by_zero }
  @accept(divide_in_general(a, b, @precision))
}

fn divide_in_general(a: Number, b: Number, precision: Precision) -> Rounded {
  proved require b.coefficient != 0
  spec exact = paper.quotient(a.coefficient, a.exponent, b.coefficient, b.exponent)
  claim result.answers(exact, precision)

  if a.coefficient == 0 {
    return Rounded { coefficient: 0, exponent: written_to(a, b), is_inexact: false }
  }

  unsigned = divide_magnitudes(a, b, precision)
  spec sizes = paper.quotient(size(a.coefficient), a.exponent, size(b.coefficient), b.exponent)
  proof paper.negated_answer(sizes, unsigned.coefficient, unsigned.exponent, precision)
  unsigned.negated_if((a.coefficient ^ b.coefficient) < 0)
}

inline fn divide_magnitudes(a: Number, b: Number, precision: Precision) -> Rounded {
  proved require a.coefficient != 0, b.coefficient != 0
  spec sizes = paper.quotient(size(a.coefficient), a.exponent, size(b.coefficient), b.exponent)
  claim result.answers(sizes, precision)

  exponent = a.exponent - b.exponent
  quotients.divide(a.coefficient.abs(), b.coefficient.abs(), exponent, precision, written_to(a, b))
}

// Long division runs to the dividend's places less the divisor's, and at least to the units, unless
// the dividend itself stops short of them.
inline fn written_to(a: Number, b: Number) -> Int {
  exponent = a.exponent - b.exponent
  if a.exponent > 0 { exponent } else { min(exponent, 0) }
}
