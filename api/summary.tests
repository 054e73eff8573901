import random { Rng }
import ../test_support/longhand { Figure, Unrounded }
import ../test_support/samples {
  any_precision, any_readings, expect_answer, on_paper, outcome, repeated, series_of, tiny_figure,
}

fn Series.gives(self, statistic: Statistic, precision: Precision = 9) -> Text {
  outcome(precision, (edit it) => it.summarize(self, statistic))
}

fn Series.gives_to(self, statistic: Statistic, places: Int, precision: Precision = 9) -> Text {
  outcome(precision, (edit it) => it.summarize_to_places(self, statistic, places))
}

test "three replicates are summarized" {
  series = series_of("916.6 916.7 916.8")
  expect series.gives(:total) == "2750.1"
  expect series.gives(:range) == "0.2"
  expect series.gives(:mean) == "916.7"
  expect series.gives(:standard_deviation) == "0.1"
  expect series.gives(:total, precision: 4) == "2750 inexact"
}

test "an exact figure is written out to the series' place" {
  series = series_of(
    each(
      "2.5 2.500 2.50",
      "2.5 2.50 2.500",
      "2.50 2.5 2.500",
      "2.50 2.500 2.5",
      "2.500 2.5 2.50",
      "2.500 2.50 2.5",
    )
  )

  expect series.gives(:total) == "7.500"
  expect series.gives(:range) == "0.000"
  expect series.gives(:mean) == "2.500"
  expect series.gives(:standard_deviation) == "0.000"
  expect series.gives(:mean, precision: 3) == "2.50"
}

test "an exact mean goes beyond the series' place only for digits that it needs" {
  expect series_of("1 2").gives(:mean) == "1.5"
  expect series_of("1e3 2e3").gives(:mean) == "1.5e3"
  expect series_of("-0.25 0 0.25").gives(:mean) == "0.00"
}

test "long readings are rounded only at the end" {
  nines = series_of("999999999999999998 999999999999999999")
  expect nines.gives(:total, precision: 18) == "2.00000000000000000e18 inexact"
  expect nines.gives(:range, precision: 18) == "1"
  expect nines.gives(:mean, precision: 18) == "999999999999999998 inexact"
  expect nines.gives(:standard_deviation, precision: 18) == "0.707106781186547524 inexact"

  tens = series_of("9.98765432109876543 10.0123456789012346")
  expect tens.gives(:range, precision: 18) == "0.02469135780246917"
  expect tens.gives(:mean, precision: 18) == "10.0000000000000000 inexact"
  expect tens.gives(:standard_deviation, precision: 18) == "0.0174594265388293203 inexact"

  expect series_of("1e24 0.01").gives(:mean) == "5.00000000e23 inexact"
}

test "the figures of very small readings print plainly" {
  series = series_of("1e-19 2e-19")
  expect series.gives(:mean) == "0.00000000000000000015"
  expect series.gives(:standard_deviation) == "0.0000000000000000000707106781 inexact"
}

test "an empty series has only a total" {
  expect Series.new().gives(:total) == "0"
  expect Series.new().gives(each(:range, :mean, :standard_deviation)) == "too_few_readings"
}

test "one reading is its own mean, and has no standard deviation" {
  expect series_of("2.50").gives(:mean) == "2.50"
  expect series_of("2.50").gives(:range) == "0.00"
  expect series_of("2.50").gives(:standard_deviation) == "too_few_readings"
}

test "only the figure that's asked for can be out of range" {
  expect series_of("9e999 9e999").gives(:total) == "overflow"
  expect series_of("9e999 9e999").gives(:mean) == "9e999"
  expect series_of("9e999 9e999 -9e999").gives(:total) == "9e999"
  expect series_of("9e999 -9e999").gives(:range) == "overflow"
  expect series_of("1e-999 0").gives(:mean) == "underflow"
  expect series_of("9e999 0e999 -9e999").gives(:standard_deviation) == "9e999"
  expect series_of("9e999 -9e999").gives(:standard_deviation) == "overflow"
  expect series_of("1e-999 0 -1e-999").gives(:standard_deviation) == tiny_figure("1", places: 999)
  expect series_of("1e-999 0").gives(:standard_deviation) == "underflow"
}

test "a zero figure's exponent stops at its limit" {
  finest = tiny_figure("0", places: 999)
  expect series_of("1.25e-999 -1.25e-999").gives(each(:total, :mean)) == finest
  expect series_of("1.25e-999 1.25e-999").gives(each(:range, :standard_deviation)) == finest
}

test "ten million readings lose nothing" {
  var series = repeated("12.3454", 10_000_000)
  expect series.gives(:total) == "123454000"
  expect series.gives(:mean) == "12.3454"
  expect series.gives(:standard_deviation) == "0.0000"

  series.join(repeated("12.3456", 10_000_000))
  expect series.gives(:total) == "246910000"
  expect series.gives(:range) == "0.0002"
  expect series.gives(:mean) == "12.3455"
  expect series.gives(:standard_deviation) == "0.000100000003 inexact"
}

test "a series that's doubled 29 times has an exact total" {
  expect repeated("1", 1 << 29).gives(:total) == "536870912"
}

test "the widest spread that a series can have is summarized" {
  var series = repeated("-999999999999999999e9 999999999999999999e9", 499_999_999)
  series.add(zero)
  expect series.gives(:standard_deviation, precision: 18) == "9.99999999999999999e26"
  expect series.gives(:range, precision: 18) == "2.00000000000000000e27 inexact"
}

test "a billion readings of 27 digits are summarized" {
  var series = repeated("-999999999999999999e9", 999_999_999)
  series.add(Number.parse("1"))
  expect series.gives(:total, precision: 18) == "-9.99999998999999999e35 inexact"
  expect series.gives(:mean, precision: 18) == "-9.99999998999999999e26 inexact"
  expect series.gives(:standard_deviation, precision: 18) == "3.16227766016837933e22 inexact"
}

test "a figure is rounded to a place from its true value, and not by way of the precision" {
  series = series_of("585.1 585.1 585.24")
  expect series.gives(:mean, precision: 5) == "585.15 inexact"
  expect series.gives(:standard_deviation, precision: 5) == "0.080829 inexact"
  expect series.gives_to(:mean, 1, precision: 5) == "585.1 inexact"
  expect series.gives_to(:range, 3, precision: 5) == "0.140"
  expect series.gives_to(:standard_deviation, 3, precision: 5) == "0.081 inexact"
  expect series.gives_to(:mean, 3, precision: 5) == "too_many_digits"
  expect series.gives_to(:total, -2, precision: 5) == "1.8e3 inexact"
}

test "the figures of negative readings are rounded or padded to a place" {
  series = series_of("-585.15 -585.35")
  expect series.gives_to(:total, 0, precision: 5) == "-1170 inexact"
  expect series.gives_to(:mean, 1, precision: 5) == "-585.2 inexact"
  expect series.gives_to(:range, 0, precision: 5) == "0 inexact"
  expect series.gives_to(:standard_deviation, 2, precision: 5) == "0.14 inexact"
  expect series.gives_to(:mean, 3, precision: 5) == "too_many_digits"
  expect series.gives_to(:mean, 3, precision: 6) == "-585.250"
}

test "a tie at a place goes to the even digit, and the least excess breaks it" {
  expect series_of("2 3").gives_to(:mean, 0) == "2 inexact"
  expect series_of("-3 -4").gives_to(:mean, 0) == "-4 inexact"
  expect series_of("7.5 0 1e-26").gives_to(:mean, 0) == "3 inexact"
  expect series_of("10.5 0 -1e-25").gives_to(:mean, 0) == "3 inexact"
}

test "a standard deviation that's a tie goes to the even digit" {
  (readings, exact, rounded) =
    each(("-0.25 0 0.25", "0.25", "0.2 inexact"), ("-0.35 0 0.35", "0.35", "0.4 inexact"))
  series = series_of(readings)
  expect series.gives(:standard_deviation) == exact
  expect series.gives(:standard_deviation, precision: 1) == rounded
  expect series.gives_to(:standard_deviation, 1) == rounded
}

test "a standard deviation that only differs in its 55th digit is neither exact nor a tie" {
  series = series_of("-0.25 1e-27 0.25")
  expect series.gives(:standard_deviation) == "0.250000000 inexact"
  expect series.gives(:standard_deviation, precision: 1) == "0.3 inexact"
  expect series.gives_to(:standard_deviation, 1) == "0.3 inexact"
}

test "errors at a place go by the rounded figure" {
  tiny = series_of("1e-999 0")
  expect tiny.gives_to(:mean, 2) == "0.00 inexact"
  expect tiny.gives_to(:mean, 999) == tiny_figure("0", places: 999) + " inexact"
  expect tiny.gives_to(:mean, 1000) == "underflow"
  expect tiny.gives_to(:mean, each(1009, 1010)) == "too_many_digits"
  expect series_of("1e-999 1.00000000001e-999").gives_to(:range, 1009) == "underflow"
  expect series_of("9e999 9e999").gives_to(:total, -999) == "overflow"
  expect series_of("9.5e999").gives_to(:mean, -999) == "overflow"
  expect series_of("99 100").gives_to(:mean, 0, precision: 2) == "too_many_digits"
}

test "a total at either end of an Int is too long to pad" {
  series = series_of(
    each(
      "-9223372036854775e3 -808",
      "-9223372036854775e3 -807",
      "9223372036854775e3 807",
      "9223372036854775e3 808",
    )
  )
  expect series.gives_to(:total, each(0, 1), precision: 18) == "too_many_digits"
}

test "any number of places can be asked for" {
  expect series_of("1").gives_to(:mean, Int.max_value()) == "too_many_digits"
  expect series_of("0").gives_to(:mean, Int.max_value()) == "underflow"
  expect series_of(each("0", "1")).gives_to(:mean, Int.min_value()) == "overflow"
  expect Series.new().gives_to(:total, 2) == "0.00"
  expect Series.new().gives_to(:mean, each(2, Int.min_value())) == "too_few_readings"
}

fn unrounded(statistic: Statistic, readings: [Figure]) -> Unrounded? {
  match statistic {
    :total => longhand.total(readings)
    :range => longhand.range(readings)
    :mean => longhand.mean(readings)
    :standard_deviation => longhand.standard_deviation(readings)
  }
}

// Returns a series, and the readings that it took.
fn any_series(edit rng: Rng) -> (Series, List<Figure>) {
  var series = Series.new(), taken = List<Figure>()
  for reading in any_readings(edit rng) {
    series.add(reading) catch :too_many_digits { continue }
    taken.push(on_paper(reading))
  }

  (series, taken)
}

test "every figure agrees with longhand" (seed: u64) {
  var rng = random.new(seed)
  for _ in 0..5 {
    (series, readings) = any_series(edit rng)
    for statistic in Statistic.all {
      var context = Context { precision: any_precision(edit rng), is_inexact: rng.chance(0.2) }
      full = unrounded(statistic, readings)?.in_full() else {
        expect context.summarize(series, statistic) fails :too_few_readings
        continue
      }

      answer = longhand.to_precision(full, context.precision)
      expect_answer(edit context, answer, (edit it) => it.summarize(series, statistic))

      // This keeps anything from far less than one digit to more than any precision allows.
      kept = if rng.chance(0.9) { rng.between(-1, 19) } else { rng.between(-45, 45) }
      places = kept - longhand.length(full.digits) - full.exponent
      if rng.chance(0.8) { context.clear_inexact() }
      expect_answer(
        edit context,
        longhand.round(full, places, context.precision),
        (edit it) => it.summarize_to_places(series, statistic, places),
      )
    }
  }
}
