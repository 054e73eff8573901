// The working precision and the inexact flag, and how a result at that precision becomes a Number.

part of assay

// How many significant digits a result may have.
pub type Precision = Int where 1 <= it <= max_precision

// The precision can be changed between operations. The flag is raised when rounding changes a
// value, and only `clear_inexact` lowers it.
pub type Context { pub precision: Precision, pub readonly is_inexact: Bool }
  claim every pub method except [clear_inexact] {
    if old @is_inexact { @is_inexact }
  }
  claim every pub method {
    if fails { @is_inexact == old @is_inexact }
  }

pub fn Context.new(precision: Precision) -> Context {
  claim result.precision == precision and not result.is_inexact

  Context { precision, is_inexact: false }
}

pub fn Context.clear_inexact(edit self) {
  claim not @is_inexact and @precision == old @precision

  @is_inexact = false
}

// Whether a result is exact varies from one to the next, so a branch on it would be mispredicted.
// `or` or `if` may compile to one, and `|` doesn't.
inline fn Context.raise_flag_if(edit self, is_inexact: Bool) {
  @is_inexact = @is_inexact | is_inexact
}

// Rounds it to the precision.
inline fn Context.round_once(edit self, working: Working) -> Number fails Problem {
  proved require working.is_bounded()
  spec exact = figure(working.digits, working.exponent)
  claim if succeeds { @has_answered(exact, result, old self) }
  claim if fails problem { @has_refused(exact, problem, old self) }

  @accept(rounding.to_precision(working, @precision))
}

// Checks a result's range, and then raises the flag if it's inexact.
inline fn Context.accept(edit self, rounded: Rounded) -> Number fails Problem {
  claim every exact: Exact {
    if rounded.answers(exact, @precision) {
      (if succeeds { @has_answered(exact, result, old self) })
        and if fails problem { @has_refused(exact, problem, old self) }
    }
  } by {
    paper.answer_range(exact, rounded.coefficient, rounded.exponent, @precision)
  }

  Rounded { coefficient, exponent, is_inexact } = rounded

  number = if is_clear_of_edges(exponent) {
    proof clear_of_edges(coefficient, exponent)
    Number { coefficient, exponent }
  } else {
    near_edge(coefficient, exponent)
  }

  @raise_flag_if(is_inexact)
  number
}

// A zero is neither too large nor too small, so it takes the nearest exponent that's in range.
fn near_edge(coefficient: Int, exponent: Int) -> Number fails Problem {
  if coefficient == 0 {
    return Number.new(0, exponent.clamp(min_exponent, max_exponent))
  }

  Number.new(coefficient, exponent)
}
