import random
import ./test_support/longhand
import ./test_support/samples { any_number, on_paper, series_of }

test "a number has at most 18 digits" {
  sign = each(1, -1)
  expect Number.new(sign * 999_999_999_999_999_999, 0) succeeds
  expect Number.new(sign * 1_000_000_000_000_000_000, 0) fails :too_many_digits
  expect Number.new(each(Int.min_value(), Int.max_value()), 0) fails :too_many_digits
}

test "the range is measured at a number's first digit" {
  expect Number.new(99, 998) succeeds
  expect Number.new(100, 998) fails :overflow
  expect Number.new(100_000_000_000_000_000, -1016) succeeds
  expect Number.new(99, -1001) fails :underflow
  expect Number.new(0, 1000) fails :overflow
  expect Number.new(0, -1000) fails :underflow
  expect Number.new(10, Int.max_value()) fails :overflow
  expect Number.new(10, Int.min_value()) fails :underflow
}

test "2.50 and 2.5 have the same value, but aren't the same figure" {
  expect Number.new(250, -2).compare(Number.new(25, -1)) == 0
  expect Number.new(250, -2) != Number.new(25, -1)
}

// The test that README.md gives.
fn is_zero(number: Number) -> Bool { number.compare(zero) == 0 }

test "an empty sample isn't == zero, but compares as zero" {
  var context = Context.new(9)
  sample = context.subtract(Number.parse("2.50"), Number.parse("2.50"))
  expect "{sample}" == "0.00"
  expect sample != zero
  expect is_zero(sample)
}

test "comparing with zero finds a zero with any places, and nothing else" {
  expect ["0", "-0.0", "0e2"].all(text => is_zero(Number.parse(text)))
  expect not ["1e-999", "-0.01"].any(text => is_zero(Number.parse(text)))
  for exponent in -999..=999 {
    for coefficient in -1..=1 {
      expect is_zero(Number.new(coefficient, exponent)) == (coefficient == 0)
    }
  }
}

test "numbers whose exponents are far apart compare by value" {
  expect Number.new(1, 18).compare(Number.new(999_999_999_999_999_999, 0)) == 1
  expect Number.new(-1, 999).compare(Number.new(-1, -999)) == -1
  expect Number.new(0, 999).compare(Number.new(1, -999)) == -1
  expect Number.new(0, 999).compare(Number.new(0, -999)) == 0
}

test "comparing agrees with longhand" (seed: u64) {
  var rng = random.new(seed)
  for _ in 0..100 {
    a = any_number(edit rng)
    b = any_number(edit rng)
    expect a.compare(b) == longhand.compare(on_paper(a), on_paper(b))
  }
}

const too_many_digits_words = "too many digits: a number holds 18, "
  + "a figure rounded to a place must fit the precision, "
  + "and a series' readings must fit 27 at its finest place"

// Returns the words of the `too_many_digits` that the call has to fail with.
fn digits_refusal(call: fn() fails Problem) -> Text {
  call() catch problem {
    expect problem is :too_many_digits
    return "{problem}"
  }

  panic("the call wasn't refused")
}

test "a series that refuses a reading doesn't just blame the precision" {
  var series = series_of("3.33333333333333333e-11")
  expect digits_refusal(() => series.add(Number.parse("0.5"))) == too_many_digits_words
  expect digits_refusal(() => series.join(series_of("0.5"))) == too_many_digits_words
  expect series.count == 1
}

test "a number that's too long to hold or to round gets the same words" {
  expect digits_refusal(() => { _ = Number.parse("0.1234567890123456789") })
    == too_many_digits_words

  expect digits_refusal(() => { _ = Number.new(1_000_000_000_000_000_000, 0) })
    == too_many_digits_words

  var context = Context.new(5)
  fineness = Number.parse("585.15")
  expect digits_refusal(() => { _ = context.round(fineness, 3) }) == too_many_digits_words
  context.precision = 6
  expect "{context.round(fineness, 3)}" == "585.150"
}

// Tries ever greater sizes until one is refused. The words have to name the last that was taken.
fn expect_limit_named(attempt: fn(Int) fails Problem) {
  for size in 1..2000 {
    attempt(size) catch problem {
      expect "{problem}".split_in(ascii_set(" ,-")).has("{size - 1}")
      return
    }
  }

  panic("no size was refused")
}

test "a refusal that no precision would cure names the limit that it met" {
  match each(0..6) {
    0 => expect_limit_named(digits => { _ = Number.parse("0.{"7".repeat(digits)}") })
    1 => expect_limit_named(digits => { _ = Number.new(10.pow(digits - 1), 0) })
    2 => expect_limit_named(digits => { _ = series_of("1 1e{digits - 1}") })
    3 => expect_limit_named(digits => {
      var series = series_of("1")
      series.join(series_of("1e{1 - digits}"))
    })
    4 => expect_limit_named(exponent => { _ = Number.new(1, exponent) })
    else => expect_limit_named(places => { _ = Number.new(1, -places) })
  }
}

test "each problem says what went wrong, and a range error names the limit" {
  expect "{Problem.malformed}" == "the text isn't a decimal number"
  expect "{Problem.too_many_digits}" == too_many_digits_words
  expect "{Problem.division_by_zero}" == "division by zero"
  expect "{Problem.overflow}" == "the number's exponent is above 999"
  expect "{Problem.underflow}" == "the number's exponent is below -999"
  expect "{Problem.too_many_readings}" == "a series can't hold over 1000000000 readings"
  expect "{Problem.too_few_readings}" == "the series has too few readings for that figure"
}
