// Arithmetic at a working precision.
//
// Each operation uses all the digits of its operands, even if they have more than the precision,
// and rounds once. One that fails leaves the flag as it was.

part of assay

// How many significant digits a result may have.
pub type Precision = Int where 1 <= it <= max_precision

// The precision can be changed between operations. The flag is raised when rounding changes a
// value, and only `clear_inexact` lowers it.
pub type Context { pub precision: Precision, pub readonly is_inexact: Bool }
  claim every pub method except [clear_inexact] {
    if old @is_inexact { @is_inexact }
  }
  claim every pub method {
    if fails { @is_inexact == old @is_inexact }
  }

// The number is the true value rounded once, and the flag has gone up exactly if that changed it.
// A zero is neither too large nor too small, so it takes the nearest exponent that's in range.
spec fn Context.has_answered(self, exact: Exact, number: Number, before: Context) -> Bool {
  @precision == before.precision
    and if exact.numerator == 0 {
      number.coefficient == 0
        and number.exponent == max(-999, min(exact.written_to, 999))
        and @is_inexact == before.is_inexact
    } else {
      exact.has_answer(number.coefficient, number.exponent, @precision)
        and @is_inexact
          == (before.is_inexact or not exact.equals(number.coefficient, number.exponent))
        and not exact.overflows(@precision)
        and not exact.underflows(@precision)
    }
}

// The rounded value is out of range, on the side that the problem names, and nothing has changed.
spec fn Context.has_refused(self, exact: Exact, problem: Problem, before: Context) -> Bool {
  self == before and match problem {
    :overflow => exact.overflows(@precision)
    :underflow => exact.underflows(@precision)
    else => false
  }
}

pub fn Context.new(precision: Precision) -> Context {
  claim result.precision == precision and not result.is_inexact

  Context { precision, is_inexact: false }
}

pub fn Context.clear_inexact(edit self) {
  claim not @is_inexact and @precision == old @precision

  @is_inexact = false
}

// The sum has as many places as the finer of the two, if the precision has room for them.
pub inline fn Context.add(edit self, a: Number, b: Number) -> Number fails Problem {
  claim never allocates
  claim terminates
  claim never panics
  claim if succeeds { result.fits(@precision) }
  spec exact = paper.sum(a.coefficient, a.exponent, b.coefficient, b.exponent)
  claim if succeeds { @has_answered(exact, result, old self) }
  claim if fails problem { @has_refused(exact, problem, old self) }

  // A total of readings from one balance is exact for as long as the precision has room for it.
  spec sum = a.coefficient + b.coefficient
  claim if a.exponent == b.exponent
      and -900 <= a.exponent <= 900
      and max(sum, -sum) < pow10(@precision) {
    succeeds
      and result.coefficient == sum
      and result.exponent == a.exponent
      and @is_inexact == old @is_inexact
  }

  limit = power_of_ten(@precision)
  exponent = min(a.exponent, b.exponent)
  if aligned(a, b) is some((left, right))
      and left.checked_add(right) is some(coefficient)
      and -limit < coefficient < limit
      and is_clear_of_edges(exponent) {
    proof paper.answer_range(figure(coefficient, exponent), coefficient, exponent, @precision)
    proof clear_of_edges(coefficient, exponent)
    return Number { coefficient, exponent }
  }

  @add_wide(a, b)
}

pub inline fn Context.subtract(edit self, a: Number, b: Number) -> Number fails Problem {
  claim never allocates
  claim terminates
  claim never panics
  claim if succeeds { result.fits(@precision) }
  spec exact = paper.sum(a.coefficient, a.exponent, -b.coefficient, b.exponent)
  claim if succeeds { @has_answered(exact, result, old self) }
  claim if fails problem { @has_refused(exact, problem, old self) }

  @add(a, Number { coefficient: -b.coefficient, exponent: b.exponent })
}

// Adds any two numbers, even if their sum has to be rounded or is near the edge of the range.
fn Context.add_wide(edit self, a: Number, b: Number) -> Number fails Problem {
  spec exact = paper.sum(a.coefficient, a.exponent, b.coefficient, b.exponent)
  claim if succeeds { @has_answered(exact, result, old self) }
  claim if fails problem { @has_refused(exact, problem, old self) }

  (coarse, fine) = if a.exponent > b.exponent { (a, b) } else { (b, a) }
  gap = coarse.exponent - fine.exponent
  if gap > max_precision { return @add_far_apart(coarse, fine) }
  sum = i128(coarse.coefficient) * power_of_ten(gap) + fine.coefficient
  @round_once(Working { digits: sum, exponent: fine.exponent })
}

// Adds two numbers whose exact sum may be too long for an i128.
fn Context.add_far_apart(edit self, coarse: Number, fine: Number) -> Number fails Problem {
  proved require coarse.exponent - fine.exponent > max_precision
  spec exact = paper.sum(coarse.coefficient, coarse.exponent, fine.coefficient, fine.exponent)
  claim if succeeds { @has_answered(exact, result, old self) }
  claim if fails problem { @has_refused(exact, problem, old self) }

  if coarse.coefficient == 0 { return @round_once(fine.as_working()) }

  // The coarse number is written out to at most 37 digits. If that doesn't reach the fine one's
  // last place, then the fine one is less than half of any digit that will be kept, and only its
  // sign can affect the rounding.
  gap = coarse.exponent - fine.exponent
  shift = min(gap, 37 - count_digits(coarse.coefficient.abs()))
  tail = if shift == gap { fine.coefficient } else { fine.coefficient.sign() }
  proof far_sum_rounds_alike(
    coarse.coefficient, fine.coefficient, gap, shift, tail, coarse.exponent, @precision,
  )
  sum = wide_power_of_ten(shift) * coarse.coefficient + tail
  @round_once(Working { digits: sum, exponent: coarse.exponent - shift })
}

// The product has as many places as the two have together, if the precision has room for them.
pub inline fn Context.multiply(edit self, a: Number, b: Number) -> Number fails Problem {
  claim never allocates
  claim terminates
  claim never panics
  claim if succeeds { result.fits(@precision) }
  spec exact = paper.product(a.coefficient, a.exponent, b.coefficient, b.exponent)
  claim if succeeds { @has_answered(exact, result, old self) }
  claim if fails problem { @has_refused(exact, problem, old self) }

  @accept(products.multiply(a.coefficient, b.coefficient, a.exponent + b.exponent, @precision))
}

// An inexact quotient has the full precision. An exact one keeps zeros only as far as long division
// would write them, so 2.40 / 2 is 1.20, 1 / 4 is 0.25 and 6 / 0.02 is 300.
pub inline fn Context.divide(edit self, a: Number, b: Number) -> Number fails Problem {
  claim never allocates
  claim terminates
  claim never panics
  claim if succeeds { result.fits(@precision) }
  claim (fails :division_by_zero) == (b.coefficient == 0)
  spec exact = paper.quotient(a.coefficient, a.exponent, b.coefficient, b.exponent)
  claim if succeeds { @has_answered(exact, result, old self) }
  claim if fails problem and b.coefficient != 0 { @has_refused(exact, problem, old self) }
  claim if fails { self == old self }

  // Testing the signs is quicker than removing and restoring them, and masses are seldom negative.
  if a.coefficient > 0 and b.coefficient > 0 { return @accept(divide_magnitudes(a, b, @precision)) }

  if b.coefficient == 0 { fail :division_by_zero }
  @accept(divide_signed(a, b, @precision))
}

fn divide_signed(a: Number, b: Number, precision: Precision) -> Rounded {
  proved require b.coefficient != 0
  spec exact = paper.quotient(a.coefficient, a.exponent, b.coefficient, b.exponent)
  claim result.answers(exact, precision)

  if a.coefficient == 0 {
    return Rounded { coefficient: 0, exponent: written_to(a, b), is_inexact: false }
  }

  unsigned = divide_magnitudes(a, b, precision)
  spec sizes = paper.quotient(size(a.coefficient), a.exponent, size(b.coefficient), b.exponent)
  proof paper.negated_answer(sizes, unsigned.coefficient, unsigned.exponent, precision)
  unsigned.negated_if((a.coefficient ^ b.coefficient) < 0)
}

inline fn divide_magnitudes(a: Number, b: Number, precision: Precision) -> Rounded {
  proved require a.coefficient != 0, b.coefficient != 0
  spec sizes = paper.quotient(size(a.coefficient), a.exponent, size(b.coefficient), b.exponent)
  claim result.answers(sizes, precision)

  exponent = a.exponent - b.exponent
  quotients.divide(a.coefficient.abs(), b.coefficient.abs(), exponent, precision, written_to(a, b))
}

// Long division runs to the dividend's places less the divisor's, and at least to the units, unless
// the dividend itself stops short of them.
inline fn written_to(a: Number, b: Number) -> Int {
  exponent = a.exponent - b.exponent
  if a.exponent > 0 { exponent } else { min(exponent, 0) }
}

// Returns the number with exactly that many places after the point, rounding it or adding zeros.
// -1 rounds to tens. It fails with `:too_many_digits` if the precision has no room for them all.
pub inline fn Context.round(edit self, number: Number, places: Int) -> Number fails Problem {
  claim never allocates
  claim terminates
  claim never panics
  claim if succeeds { result.fits(@precision) }
  claim if succeeds { result.exponent == -places }
  spec exact = figure(number.coefficient, number.exponent)
  claim if succeeds { @has_rounded(exact, places, result, old self) }
  claim if fails problem {
    problem == rounding_problem(exact, places, @precision) and self == old self
  }

  if -(max_exponent - max_precision) <= places <= -min_exponent
      and Length.of(-places - number.exponent) is some(dropped) {
    (nearest, is_inexact) = rounding.drop_digits(number.coefficient.abs(), dropped)
    if nearest < power_of_ten(@precision) {
      @is_inexact = @is_inexact | is_inexact
      coefficient = if number.coefficient < 0 { -nearest } else { nearest }
      proof paper.nearest_rounds(
        exact,
        size(number.coefficient),
        pow10(dropped),
        -places,
        coefficient,
      )
      proof only_range_can_fail(exact, coefficient, places, @precision)
      proof clear_of_edges(coefficient, -places)
      return Number { coefficient, exponent: -places }
    }
  }

  @round_any(number, places)
}

// The number is the nearest with that many places, and the flag has gone up exactly if it differs.
spec fn Context.has_rounded(
  self,
  exact: Exact,
  places: Int,
  number: Number,
  before: Context,
) -> Bool {
  number.exponent == -places
    and exact.rounds_to(number.coefficient, -places)
    and @is_inexact == (before.is_inexact or not exact.equals(number.coefficient, -places))
    and @precision == before.precision
    and rounding_problem(exact, places, @precision) is none
}

spec fn rounding_problem(exact: Exact, places: Int, precision: Int) -> Problem? {
  if places < -999 { return :overflow }
  if exact.reaches(precision - places, precision) { return :too_many_digits }

  // That many places leave room for 1000 + places digits below 10^1000.
  if exact.reaches(1000, 1000 + places) { return :overflow }

  // They leave room for places - 999 digits below 10^-999. The only Numbers that small are zeros.
  if places > 999 and not exact.reaches(-999, places - 999) { return :underflow }
  none
}

// Also handles adding zeros, the edges of the range and the failures.
fn Context.round_any(edit self, number: Number, places: Int) -> Number fails Problem {
  spec exact = figure(number.coefficient, number.exponent)
  claim if succeeds {
    @has_rounded(exact, places, result, old self) and result.fits(@precision)
  }

  claim if fails problem {
    problem == rounding_problem(exact, places, @precision) and self == old self
  }

  @round_to_places(number.as_working(), places, proof_only(exact))
}

inline fn Number.as_working(self) -> Working {
  Working { digits: @coefficient, exponent: @exponent }
}

// The rule that `round` and `summarize_to_places` share. `exact` is the value that was worked out.
inline fn Context.round_to_places(
  edit self,
  working: Working,
  places: Int,
  exact: ProofOnly<Exact>,
) -> Number fails Problem {
  proved require working.is_bounded(), exact.is_worked_to(working.digits, working.exponent, 18)
  claim if succeeds {
    @has_rounded(exact, places, result, old self) and result.fits(@precision)
  }

  claim if fails problem {
    problem == rounding_problem(exact, places, @precision) and self == old self
  }

  if places < -max_exponent { fail :overflow }

  proof paper.worked_too_long(exact, working.digits, working.exponent, -places, @precision)
  rounded = rounding.to_place(working, -places, @precision) else fail :too_many_digits
  proof paper.worked_rounds_to(
    exact,
    working.digits,
    working.exponent,
    rounded.coefficient,
    -places,
    @precision,
  )
  proof only_range_can_fail(exact, rounded.coefficient, places, @precision)
  number = Number.new(rounded.coefficient, rounded.exponent)
  @is_inexact = @is_inexact | rounded.is_inexact
  number
}

inline fn Context.round_once(edit self, working: Working) -> Number fails Problem {
  proved require working.is_bounded()
  spec exact = figure(working.digits, working.exponent)
  claim if succeeds { @has_answered(exact, result, old self) }
  claim if fails problem { @has_refused(exact, problem, old self) }

  @accept(rounding.to_precision(working, @precision))
}

// Checks a result's range, and then raises the flag if it's inexact.
inline fn Context.accept(edit self, rounded: Rounded) -> Number fails Problem {
  claim every exact: Exact {
    if rounded.answers(exact, @precision) {
      (if succeeds { @has_answered(exact, result, old self) })
        and if fails problem { @has_refused(exact, problem, old self) }
    }
  } by {
    paper.answer_range(exact, rounded.coefficient, rounded.exponent, @precision)
  }

  Rounded { coefficient, exponent, is_inexact } = rounded

  number = if is_clear_of_edges(exponent) {
    proof clear_of_edges(coefficient, exponent)
    Number { coefficient, exponent }
  } else {
    near_edge(coefficient, exponent)
  }

  @is_inexact = @is_inexact | is_inexact
  number
}

// With such an exponent, a number is in range however many digits it has.
inline fn is_clear_of_edges(exponent: Int) -> Bool {
  min_exponent <= exponent <= max_exponent - max_precision
}

// A zero is neither too large nor too small, so it takes the nearest exponent that's in range.
fn near_edge(coefficient: Int, exponent: Int) -> Number fails Problem {
  if coefficient == 0 {
    return Number.new(0, exponent.clamp(min_exponent, max_exponent))
  }

  Number.new(coefficient, exponent)
}

spec fn Number.fits(self, precision: Precision) -> Bool { size(@coefficient) < pow10(precision) }
