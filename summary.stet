// The figures of a series that have to be worked out, and so may be rounded.

part of assay

// The range is the highest reading less the lowest. The standard deviation is the sample's, which
// divides by the count less one.
pub type Statistic = total | range | mean | standard_deviation

// Works the statistic out from all of the readings, and rounds it once to the precision. An exact
// one is written out to the series' place, or further if it needs more digits.
pub fn Context.summarize(edit self, series: Series, statistic: Statistic) -> Number fails Problem {
  claim never allocates
  claim terminates
  claim never panics
  claim if fails { self == old self }

  working = series.work_out(statistic)
  @round_once(working.digits, working.exponent)
}

// Rounds the statistic straight from its true value to exactly that many places. Its zeros and its
// failures are those of `round`.
pub fn Context.summarize_to_places(
  edit self,
  series: Series,
  statistic: Statistic,
  places: Int,
) -> Number fails Problem {
  claim never allocates
  claim terminates
  claim never panics
  claim if fails { self == old self }

  working = series.work_out(statistic)
  if places < -max_exponent { fail :overflow }

  rounded = working.to_place(-places) else fail :too_many_digits
  if rounded.coefficient.abs() >= power_of_ten(@precision) { fail :too_many_digits }
  answer = Number.new(rounded.coefficient, rounded.exponent)
  @is_inexact = @is_inexact | rounded.is_inexact
  answer
}

fn Series.work_out(self, statistic: Statistic) -> Working fails Problem {
  claim if succeeds { result.is_bounded() }
  claim never panics
  claim terminates

  match statistic {
    :total => Working { digits: @tally.sum, exponent: @place }
    :range if @count >= 1 => Working { digits: @tally.greatest - @tally.least, exponent: @place }
    :mean if @count >= 1 => workings.quotient(@tally.sum, @count, @place)
    :standard_deviation if @count >= 2 => {
      workings.square_root(@tally.scatter(@count), @count * (@count - 1), @place)
    }
    :range | :mean | :standard_deviation => fail :too_few_readings
  }
}
