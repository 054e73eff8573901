// The figures of a series that have to be worked out, and so may be rounded.

part of assay

// The range is the highest reading less the lowest. The standard deviation is the sample's, which
// divides by the count less one.
pub type Statistic = total | range | mean | standard_deviation

// Works the statistic out from all of the readings, and rounds it once to the precision. An exact
// one is written out to the series' place, or further if it needs more digits.
pub fn Context.summarize(edit self, series: Series, statistic: Statistic) -> Number fails Problem {
  claim never allocates
  claim terminates
  claim never panics
  claim if succeeds { result.fits(@precision) }
  spec has_enough = series.readings.size >= statistic.fewest_readings()
  claim (fails :too_few_readings) == not has_enough
  spec exact = statistic.true_value(series.readings)
  claim if succeeds { @has_answered(exact, result, old self) }
  claim if fails problem and has_enough { @has_refused(exact, problem, old self) }
  claim if fails { self == old self }

  working = series.work_out(statistic)
  proof paper.worked_rounds_alike(exact, working.digits, working.exponent, @precision)
  @round_once(working)
}

// Rounds the statistic straight from its true value to exactly that many places. Its zeros and its
// failures are those of `round`.
pub fn Context.summarize_to_places(
  edit self,
  series: Series,
  statistic: Statistic,
  places: Int,
) -> Number fails Problem {
  claim never allocates
  claim terminates
  claim never panics
  claim if succeeds { result.fits(@precision) }
  spec has_enough = series.readings.size >= statistic.fewest_readings()
  claim (fails :too_few_readings) == not has_enough
  spec exact = statistic.true_value(series.readings)
  claim if succeeds { @has_rounded(exact, places, result, old self) }
  claim if fails problem and has_enough { problem == rounding_problem(exact, places, @precision) }
  claim if fails { self == old self }

  @round_to_places(series.work_out(statistic), places, proof_only(exact))
}

fn Series.work_out(self, statistic: Statistic) -> Working fails Problem {
  spec exact = statistic.true_value(@readings)
  claim if @readings.size < statistic.fewest_readings() {
    fails :too_few_readings
  } else {
    succeeds
  }

  claim if succeeds {
    result.is_bounded() and exact.is_worked_to(result.digits, result.exponent, 18)
  }

  claim never panics
  claim terminates

  match statistic {
    :total => Working { digits: @tally.sum, exponent: @place }
    :range if @count >= 1 => Working { digits: @tally.greatest - @tally.least, exponent: @place }
    :mean if @count >= 1 => workings.quotient(@tally.sum, @count, @place)
    :standard_deviation if @count >= 2 => {
      scatter = @tally.scatter(@count)
      pairs = @count * (@count - 1)
      root = workings.square_root(scatter, pairs, @place)
      proof workings.factor_cancels(
        ledger.standard_deviation(@readings),
        scatter.value(),
        pairs,
        @count,
        root,
      )
      root
    }
    :range | :mean | :standard_deviation => fail :too_few_readings
  }
}
