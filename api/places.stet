// Rounding to a given place, for a number and for a series' figure.

part of assay

// Returns the number with exactly that many places after the point, rounding it or adding zeros.
// -1 rounds to tens. It fails with `:too_many_digits` if the precision has no room for them all.
pub inline fn Context.round(edit self, number: Number, places: Int) -> Number fails Problem {
  claim never allocates
  claim terminates
  claim never panics
  claim if succeeds { result.fits(@precision) }
  claim if succeeds { result.exponent == -places }
  spec exact = figure(number.coefficient, number.exponent)
  claim if succeeds { @has_rounded(exact, places, result, old self) }
  claim if fails problem {
    problem == rounding_problem(exact, places, @precision) and self == old self
  }

  if -(max_exponent - max_precision) <= places <= -min_exponent
      and Length.of(-places - number.exponent) is some(dropped) {
    (nearest, is_inexact) = rounding.drop_digits(number.coefficient.abs(), dropped)
    if nearest < power_of_ten(@precision) {
      @raise_flag_if(is_inexact)
      coefficient = if number.coefficient < 0 { -nearest } else { nearest }
      proof paper.nearest_rounds(
        exact,
        size(number.coefficient),
        pow10(dropped),
        -places,
        coefficient,
      )
      proof only_range_can_fail(exact, coefficient, places, @precision)
      proof clear_of_edges(coefficient, -places)
      return Number { coefficient, exponent: -places }
    }
  }

  @round_in_general(number, places)
}

// Also handles adding zeros, the edges of the range and the failures.
fn Context.round_in_general(edit self, number: Number, places: Int) -> Number fails Problem {
  spec exact = figure(number.coefficient, number.exponent)
  claim if succeeds {
    @has_rounded(exact, places, result, old self) and result.fits(@precision)
  }

  claim if fails problem {
    problem == rounding_problem(exact, places, @precision) and self == old self
  }

  @round_to_places(number.as_working(), places, proof_only(exact))
}

// The rule that `round` and `summarize_to_places` share. `exact` is the value that was worked out.
inline fn Context.round_to_places(
  edit self,
  working: Working,
  places: Int,
  exact: ProofOnly<Exact>,
) -> Number fails Problem {
  proved require working.is_bounded(), exact.is_worked_to(working.digits, working.exponent, 18)
  claim if succeeds {
    @has_rounded(exact, places, result, old self) and result.fits(@precision)
  }

  claim if fails problem {
    problem == rounding_problem(exact, places, @precision) and self == old self
  }

  if places < -max_exponent { fail :overflow }

  proof paper.worked_too_long(exact, working.digits, working.exponent, -places, @precision)
  rounded = rounding.to_place(working, -places, @precision) else fail :too_many_digits
  proof paper.worked_rounds_to(
    exact,
    working.digits,
    working.exponent,
    rounded.coefficient,
    -places,
    @precision,
  )
  proof only_range_can_fail(exact, rounded.coefficient, places, @precision)
  number = Number.new(rounded.coefficient, rounded.exponent)
  @raise_flag_if(rounded.is_inexact)
  number
}
