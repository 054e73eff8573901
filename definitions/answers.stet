// What the public calls' claims mean by answering and by refusing, in terms of paper.stet and
// ledger.stet. It's a part of assay so that it can name the package's types, but it isn't compiled,
// and shares no code or constant with the calls.

part of assay

// The number is the true value rounded once, and the flag has gone up exactly if that changed it.
// A zero is neither too large nor too small, so it takes the nearest exponent that's in range.
spec fn Context.has_answered(self, exact: Exact, number: Number, before: Context) -> Bool {
  @precision == before.precision
    and if exact.numerator == 0 {
      number.coefficient == 0
        and number.exponent == max(-999, min(exact.written_to, 999))
        and @is_inexact == before.is_inexact
    } else {
      exact.has_answer(number.coefficient, number.exponent, @precision)
        and @is_inexact
          == (before.is_inexact or not exact.equals(number.coefficient, number.exponent))
        and not exact.overflows(@precision)
        and not exact.underflows(@precision)
    }
}

// The rounded value is out of range, on the side that the problem names, and nothing has changed.
spec fn Context.has_refused(self, exact: Exact, problem: Problem, before: Context) -> Bool {
  self == before and match problem {
    :overflow => exact.overflows(@precision)
    :underflow => exact.underflows(@precision)
    else => false
  }
}

// The number is the nearest with that many places, and the flag has gone up exactly if it differs.
spec fn Context.has_rounded(
  self,
  exact: Exact,
  places: Int,
  number: Number,
  before: Context,
) -> Bool {
  number.exponent == -places
    and exact.rounds_to(number.coefficient, -places)
    and @is_inexact == (before.is_inexact or not exact.equals(number.coefficient, -places))
    and @precision == before.precision
    and rounding_problem(exact, places, @precision) is none
}

spec fn rounding_problem(exact: Exact, places: Int, precision: Int) -> Problem? {
  if places < -999 { return :overflow }
  if exact.reaches(precision - places, precision) { return :too_many_digits }

  // That many places leave room for 1000 + places digits below 10^1000.
  if exact.reaches(1000, 1000 + places) { return :overflow }

  // They leave room for places - 999 digits below 10^-999. The only Numbers that small are zeros.
  if places > 999 and not exact.reaches(-999, places - 999) { return :underflow }
  none
}

spec fn Number.fits(self, precision: Precision) -> Bool { size(@coefficient) < pow10(precision) }

spec fn Number.is_exactly(self, written: Exact) -> Bool {
  figure(@coefficient, @exponent) == written
}

// Why a Number can't have just the digits that were written, if it can't.
spec fn holding_problem(written: Exact) -> Problem? {
  if size(written.numerator) >= pow10(18) { return :too_many_digits }
  if paper.is_too_large(written.numerator, written.exponent) { return :overflow }
  if paper.is_too_small(written.numerator, written.exponent) { return :underflow }
  none
}

// Why one series can't hold all of these readings, if it can't.
spec fn taking_problem(readings: [Number]) -> Problem? {
  if readings.size > 1_000_000_000 { return :too_many_readings }
  if not ledger.fits(ledger.column(readings)) { return :too_many_digits }
  none
}

spec fn Statistic.true_value(self, readings: [Number]) -> Exact {
  opaque

  match self {
    :total => ledger.total(readings)
    :range => ledger.range(readings)
    :mean => ledger.mean(readings)
    :standard_deviation => ledger.standard_deviation(readings)
  }
}

spec fn Statistic.fewest_readings(self) -> Int {
  match self {
    :total => 0
    :range | :mean => 1
    :standard_deviation => 2
  }
}
