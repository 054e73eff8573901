import random
import ../test_support/longhand
import ../test_support/samples {
  any_number, any_precision, expect_answer, on_paper, outcome, series_of, tiny_figure,
}

fn to_places(precision: Precision, text: Str, places: Int) -> Text {
  outcome(precision, (edit context) => context.round(Number.parse(text), places))
}

test to_places {
  9, "2.345", 2                => "2.34 inexact"
  9, "-2.355", 2               => "-2.36 inexact"
  9, "2.3451", 2               => "2.35 inexact"
  9, "2.3400", 2               => "2.34"
  9, "2.5", 3                  => "2.500"
  9, "9.995", 2                => "10.00 inexact"
  9, "-0.004", 2               => "0.00 inexact"
  9, "1250", -2                => "1.2e3 inexact"
  9, "0.500000000000000001", 0 => "1 inexact"
  9, "9e-900", 4               => "0.0000 inexact"
  1, "0", 4                    => "0.0000"
  3, "9.995", 2                => "too_many_digits"
  5, "1234.5", 2               => "too_many_digits"
  3, "1234.5", 1               => "too_many_digits"
  9, "9.5e999", -999           => "overflow"
  9, "1", Int.min_value()      => "overflow"
  9, "1", Int.max_value()      => "too_many_digits"
  9, "0", Int.max_value()      => "underflow"
}

// `round` has to give that answer, and so do the total and the mean of just that one reading.
fn expect_at_places(precision: Precision, text: Str, places: Int, answer: Str) {
  expect to_places(precision, text, places) == answer

  series = series_of(text)
  for statistic in [Statistic.total, :mean] {
    expect outcome(precision, (edit it) => it.summarize_to_places(series, statistic, places))
      == answer
  }
}

test "a number and a series are padded alike at the bottom of the range" {
  expect_at_places(18, "1.5e-999", 1016, tiny_figure("150000000000000000", places: 1016))
  expect_at_places(18, "1.5e-999", 1017, "too_many_digits")
  expect_at_places(18, "0", 999, tiny_figure("0", places: 999))
  expect_at_places(18, "0", 1000, "underflow")
}

test "a number and a series are rounded alike at the top of the range" {
  expect_at_places(9, "5e998", -999, "0e999 inexact")
  expect_at_places(9, "5.1e998", -999, "1e999 inexact")
  expect_at_places(9, "5e998", -1000, "overflow")
}

test "a number and a series are rounded alike when every digit is dropped" {
  expect_at_places(18, "-0.999999999999999999", 0, "-1 inexact")
  expect_at_places(18, "-0.999999999999999999", -1, "0e1 inexact")
  expect_at_places(18, "-0.5", 0, "0 inexact")
}

test "a number and a series are padded only as far as the precision" {
  expect_at_places(9, "-2.5", 8, "-2.50000000")
  expect_at_places(9, "-2.5", 9, "too_many_digits")
}

test "an answer that stops short of the units keeps its exponent until it's rounded to them" {
  expect to_places(18, "40", -1) == "4e1"
  expect to_places(18, "4e1", 0) == "40"
  expect outcome(4, (edit it) => it.add(Number.new(9999, 0), Number.new(1, 0))) == "1.000e4"
}

test "rounding to a place agrees with longhand" (seed: u64) {
  var rng = random.new(seed)
  for _ in 0..100 {
    var context = Context { precision: any_precision(edit rng), is_inexact: rng.chance(0.2) }
    number = any_number(edit rng)
    places = rng.between(-21, 19) - number.exponent
    answer = longhand.round(on_paper(number), places, context.precision)
    expect_answer(edit context, answer, (edit it) => it.round(number, places))
  }
}

test "rounding agrees with longhand on both sides of each tie and each exact figure" {
  dropped = each(1..=18)
  half = 10.pow(dropped) / 2
  for halves in [1, 2, 3, 10.pow(18) / half - 2, 10.pow(18) / half - 1, 10.pow(18) / half] {
    for digits in max(halves * half - 1, 0)..=min(halves * half + 1, 10.pow(18) - 1) {
      var context = Context.new(18)
      number = Number.new(digits, -2 - dropped)
      answer = longhand.round(on_paper(number), 2, 18)
      expect_answer(edit context, answer, (edit it) => it.round(number, 2))
    }
  }
}
