import big { Integer }
import random { Rng }
import ./longhand { Answer, Figure }
import ./samples { any_digits, any_number, expect_answer, on_paper, series_of, tiny_figure }

table Operation | symbol: Str {
  add           | "+"
  subtract      | "-"
  multiply      | "*"
  divide        | "/"
}

fn Context.apply(edit self, operation: Operation, a: Number, b: Number) -> Number {
  match operation {
    :add => @add(a, b)
    :subtract => @subtract(a, b)
    :multiply => @multiply(a, b)
    :divide => @divide(a, b)
  }
}

fn by_longhand(operation: Operation, a: Number, b: Number, precision: Precision) -> Answer {
  match operation {
    :add => longhand.add(on_paper(a), on_paper(b), precision)
    :subtract => longhand.subtract(on_paper(a), on_paper(b), precision)
    :multiply => longhand.multiply(on_paper(a), on_paper(b), precision)
    :divide => longhand.divide(on_paper(a), on_paper(b), precision)
  }
}

// Prints what a call gives in a fresh context.
fn outcome(precision: Precision, call: fn(edit Context) -> Number fails Problem) -> Text {
  var context = Context.new(precision)
  answer = "{call(edit context)}" catch problem { problem.name }
  if context.is_inexact { "{answer} inexact" } else { answer }
}

// Works out a sum such as "2.50 + 1.20".
fn work(precision: Precision, sum: Str) -> Text {
  [a, symbol, b] = sum.words().list() else panic("a sum has three words")
  operation = Operation.all.first_where(o => o.symbol == symbol) else panic("no such symbol")
  outcome(precision, (edit context) => context.apply(operation, Number.parse(a), Number.parse(b)))
}

test "sums keep their trailing zeros" {
  expect work(9, "2.50 + 1.20") == "3.70"
  expect work(9, "12 + 0.000") == "12.000"
  expect work(9, "25.1040 - 25.1040") == "0.0000"
  expect work(9, "1.3 - 2.07") == "-0.77"
  expect work(9, "0e50 + 1.50") == "1.50"
}

test "a tie goes to the even digit, whatever the sign" {
  expect work(3, "1.00 + 0.005") == "1.00 inexact"
  expect work(3, "1.01 + 0.005") == "1.02 inexact"
  expect work(3, "-1.00 - 0.005") == "-1.00 inexact"
  expect work(3, "-1.01 - 0.005") == "-1.02 inexact"
  expect work(3, "9.99 + 0.005") == "10.0 inexact"
}

test "a sum is rounded once, and its operands never" {
  expect work(3, "1.01 + 0.0049") == "1.01 inexact"
  expect work(3, "1.0049 + 0.0002") == "1.01 inexact"
  expect work(3, "1000.0004 - 1000.0001") == "0.0003"
}

test "dropping zeros isn't inexact" {
  expect work(3, "2.5000 + 1.2000") == "3.70"
  expect work(18, "1 + 0e-900") == "1.00000000000000000"
}

test "a far smaller number still breaks a tie and raises the flag" {
  expect work(2, "1.25 + 1e-900") == "1.3 inexact"
  expect work(2, "1.35 - 1e-900") == "1.3 inexact"
  expect work(18, "1 - 1e-900") == "1.00000000000000000 inexact"
  expect work(18, "1 - 5.00000000000000001e-19") == "0.999999999999999999 inexact"
  expect work(18, "1 - 5.00000000000000000e-19") == "1.00000000000000000 inexact"
}

test "a sum can leave the range" {
  expect work(3, "9.99e999 + 4e996") == "9.99e999 inexact"
  expect work(3, "9.99e999 + 5e996") == "overflow"
  expect work(3, "1.1e-999 - 1.0e-999") == "underflow"
  expect work(3, "1.1e-999 - 1.1e-999") == tiny_figure("0", places: 999)
}

test "a product has the places of both factors" {
  expect work(9, "2.50 * 1.20") == "3.0000"
  expect work(9, "-0.5 * 0.00") == "0.000"
  expect work(3, "2.50 * 1.20") == "3.00"
}

test "a product is rounded once, from all 36 of its digits" {
  expect work(2, "2.5 * 0.5") == "1.2 inexact"
  expect work(2, "2.7 * -0.5") == "-1.4 inexact"
  expect work(18, "999999999999999999 * 999999999999999999") == "9.99999999999999998e35 inexact"

  expect work(1, "1.66666666666666667 * 1.50000000000000000") == "3 inexact"

  // These are 3.5 less 3.5e-32, 2.5 plus 2.5e-24, and 1 less 1e-34.
  expect work(1, "3.50000000000000035 * 0.9999999999999999") == "3 inexact"
  expect work(1, "2.500000025 * 0.9999999900000001") == "3 inexact"
  expect work(1, "1.00000000000000001 * 0.99999999999999999") == "1 inexact"
}

test "a product can leave the range, unless it's zero" {
  expect work(9, "1e500 * 1e499") == "1e999"
  expect work(9, "1e500 * -1e500") == "overflow"
  expect work(9, "1e-500 * 1e-500") == "underflow"
  expect work(2, "9.99e-500 * 1e-500") == tiny_figure("10", places: 1000) + " inexact"
  expect work(9, "0e500 * 1e500") == "0e999"
  expect work(9, "0e-500 * 1e-500") == tiny_figure("0", places: 999)
}

test "an exact quotient has the zeros that long division writes" {
  expect work(18, "2.40 / 2") == "1.20"
  expect work(18, "2.400 / -2.0") == "-1.20"
  expect work(18, "1 / 4") == "0.25"
  expect work(18, "7 / 7") == "1"
  expect work(18, "1000 / 10") == "100"
  expect work(18, "6 / 0.02") == "300"
  expect work(18, "6e6 / 2") == "3e6"
  expect work(18, "0.000 / 2.0") == "0.00"
  expect work(18, "0 / 1.2345") == "0"
  expect work(2, "6 / 0.02") == "3.0e2"
}

test "a quotient isn't written out with zeros if its dividend stops short of the units" {
  expect work(18, "6e6 / 0.02") == "3e8"
  expect work(18, "1.2e3 / 0.1") == "1.2e4"
  expect work(18, "-5e2 / 0.001") == "-5e5"
  expect work(18, "6.00e6 / 0.02") == "3.00e8"
  expect work(18, "1e1 / 0.004") == "2.5e3"
  expect work(18, "0e3 / 0.01") == "0e5"
}

test "an inexact quotient fills the precision" {
  expect work(5, "2 / 3") == "0.66667 inexact"
  expect work(18, "-1 / -3") == "0.333333333333333333 inexact"
  expect work(2, "1 / 8") == "0.12 inexact"
  expect work(2, "3 / 8") == "0.38 inexact"
  expect work(2, "1 / 7.99999999999999999") == "0.13 inexact"
  expect work(4, "1 / 1.00001") == "1.000 inexact"
}

test "what's left from checking a ratio prints plainly" {
  var context = Context.new(18)
  single = context.divide(Number.parse("1"), Number.parse("30"))
  expect "{single}" == "0.0333333333333333333"
  expect "{context.subtract(single, single)}" == "0.0000000000000000000"

  double = context.divide(Number.parse("2"), Number.parse("30"))
  expect "{double}" == "0.0666666666666666667"
  expect "{context.subtract(context.subtract(double, single), single)}" == "0.0000000000000000001"
}

test "a division can fail" {
  expect work(9, each("1 / 0", "0 / 0", "-2.5 / 0.000")) == "division_by_zero"
  expect work(9, "1e999 / 0.1") == "overflow"
  expect work(9, "1e-999 / 2") == "underflow"
}

fn to_places(precision: Precision, text: Str, places: Int) -> Text {
  outcome(precision, (edit context) => context.round(Number.parse(text), places))
}

test to_places {
  9, "2.345", 2                => "2.34 inexact"
  9, "-2.355", 2               => "-2.36 inexact"
  9, "2.3451", 2               => "2.35 inexact"
  9, "2.3400", 2               => "2.34"
  9, "2.5", 3                  => "2.500"
  9, "9.995", 2                => "10.00 inexact"
  9, "-0.004", 2               => "0.00 inexact"
  9, "1250", -2                => "1.2e3 inexact"
  9, "0.500000000000000001", 0 => "1 inexact"
  9, "9e-900", 4               => "0.0000 inexact"
  1, "0", 4                    => "0.0000"
  3, "9.995", 2                => "too_many_digits"
  5, "1234.5", 2               => "too_many_digits"
  3, "1234.5", 1               => "too_many_digits"
  9, "9.5e999", -999           => "overflow"
  9, "1", Int.min_value()      => "overflow"
  9, "1", Int.max_value()      => "too_many_digits"
  9, "0", Int.max_value()      => "underflow"
}

// `round` has to give that answer, and so do the total and the mean of just that one reading.
fn expect_at_places(precision: Precision, text: Str, places: Int, answer: Str) {
  expect to_places(precision, text, places) == answer

  series = series_of(text)
  for statistic in [Statistic.total, :mean] {
    expect outcome(precision, (edit it) => it.summarize_to_places(series, statistic, places))
      == answer
  }
}

test "a number and a series are padded alike at the bottom of the range" {
  expect_at_places(18, "1.5e-999", 1016, tiny_figure("150000000000000000", places: 1016))
  expect_at_places(18, "1.5e-999", 1017, "too_many_digits")
  expect_at_places(18, "0", 999, tiny_figure("0", places: 999))
  expect_at_places(18, "0", 1000, "underflow")
}

test "a number and a series are rounded alike at the top of the range" {
  expect_at_places(9, "5e998", -999, "0e999 inexact")
  expect_at_places(9, "5.1e998", -999, "1e999 inexact")
  expect_at_places(9, "5e998", -1000, "overflow")
}

test "a number and a series are rounded alike when every digit is dropped" {
  expect_at_places(18, "-0.999999999999999999", 0, "-1 inexact")
  expect_at_places(18, "-0.999999999999999999", -1, "0e1 inexact")
  expect_at_places(18, "-0.5", 0, "0 inexact")
}

test "a number and a series are padded only as far as the precision" {
  expect_at_places(9, "-2.5", 8, "-2.50000000")
  expect_at_places(9, "-2.5", 9, "too_many_digits")
}

test "an answer that stops short of the units keeps its exponent until it's rounded to them" {
  expect to_places(18, "40", -1) == "4e1"
  expect to_places(18, "4e1", 0) == "40"
  expect work(4, "9999 + 1") == "1.000e4"
}

fn parsed(precision: Precision, text: Str) -> Text {
  outcome(precision, (edit context) => context.parse(text))
}

test parsed {
  9, "2.50"                           => "2.50"
  2, "2.5000000000000000000000000"    => "2.5"
  1, "2.5000000000000000000000000"    => "2 inexact"
  1, "-2.5000000000000000000000001"   => "-3 inexact"
  18, "3.14159265358979323846264338"  => "3.14159265358979324 inexact"
  18, "1.000000000000000005000000001" => "1.00000000000000001 inexact"
  2, "9.95e999"                       => "overflow"
  2, "1e-99999999999999999999999"     => "underflow"
  2, "0e99999999999999999999999"      => "0e999"
  2, "1.23456789012345678901234x"     => "malformed"
}

test "digits beyond the twentieth still break a tie and raise the flag" {
  expect parsed(18, "-0.000123456789012345678500000") == "-0.000123456789012345678 inexact"
  expect parsed(18, "-0.000123456789012345678500001") == "-0.000123456789012345679 inexact"
  expect parsed(18, "0.000123456789012345678000000") == "0.000123456789012345678"
}

test "the flag stays up through a change of precision, padding and a failure" {
  var context = Context.new(3)
  third = context.divide(Number.parse("1"), Number.parse("3"))
  expect "{third}" == "0.333" and context.is_inexact

  context.precision = 9
  expect "{context.round(third, 5)}" == "0.33300"
  expect context.is_inexact
  expect context.round(third, 10) fails :too_many_digits
  expect context.is_inexact
}

test "an assay is rounded at each step, from its weighings to a fineness" {
  var context = Context.new(12)
  sample = context.subtract(Number.parse("15.2384"), Number.parse("14.9871"))
  expect "{sample}" == "0.2513" and not context.is_inexact

  ratio = context.divide(Number.parse("0.14712"), sample)
  expect "{ratio}" == "0.585435734182" and context.is_inexact

  per_thousand = context.multiply(ratio, Number.parse("1000"))
  expect "{per_thousand}" == "585.435734182"
  expect "{context.round(per_thousand, 1)}" == "585.4"
}

test "the flag stays up until it's cleared" {
  var context = Context.new(2)
  one = Number.parse("1")
  _ = context.add(one, Number.parse("0.01"))
  _ = context.add(one, one)
  expect context.is_inexact
  context.clear_inexact()
  _ = context.add(one, one)
  expect not context.is_inexact
}

fn expect_longhand(edit context: Context, operation: Operation, a: Number, b: Number) {
  answer = by_longhand(operation, a, b, context.precision)
  expect_answer(edit context, answer, (edit it) => it.apply(operation, a, b))
}

test "every operation agrees with longhand" (seed: u64) {
  var rng = random.new(seed), context = Context.new(18)
  for _ in 0..50 {
    a = any_number(edit rng)
    b = any_number(edit rng)
    for operation in Operation.all {
      context.precision = min(1 + rng.below(24), 18)
      if rng.chance(0.8) { context.clear_inexact() }
      expect_longhand(edit context, operation, a, b)
    }
  }
}

test "awkward digits agree with longhand at every gap between their exponents" {
  awkward = [0, 1, 25, 500_000_000_000_000_000, 500_000_000_000_000_001, 999_999_999_999_999_999]
  precision = each(1, 17, 18)
  a = Number.new(awkward[each(0..awkward.size)], 0)
  for digits in awkward {
    for gap in 0..40 {
      for operation in Operation.all {
        var context = Context.new(precision)
        expect_longhand(edit context, operation, a, Number.new(digits, -gap))
      }
    }
  }
}

test "small numbers, where ties are common, agree with longhand" {
  operation = each(Operation.all)
  precision = each(1, 2)
  for a in -10..=110 by 3 {
    for b in 0..=40 {
      var context = Context.new(precision)
      expect_longhand(edit context, operation, Number.new(a, 0), Number.new(b, -1))
    }
  }
}

test "dividing an exact product by a factor gives the other factor back" (a: i32, b: i16) {
  var context = Context.new(18)
  mass = Number.new(a, -4)
  factor = Number.new(b, -2)
  if b != 0 {
    expect context.divide(context.multiply(mass, factor), factor) == mass
  }

  expect not context.is_inexact
}

test "dividing back gives the same figure, or that figure written out" (a: i32, b: i16) {
  for mass_place in -6..=6 {
    for factor_place in -6..=6 {
      var context = Context.new(18)
      mass = Number.new(a, mass_place)
      factor = Number.new(b, factor_place)
      product = context.multiply(mass, factor)
      if b == 0 { continue }

      quotient = context.divide(product, factor)
      if product.exponent > 0 or mass.exponent <= 0 {
        expect quotient == mass
      } else {
        expect quotient == Number.new(a * 10.pow(mass_place), 0)
      }
    }
  }
}

test "rounding to a place agrees with longhand" (seed: u64) {
  var rng = random.new(seed)
  for _ in 0..100 {
    var context = Context { precision: min(1 + rng.below(24), 18), is_inexact: rng.chance(0.2) }
    number = any_number(edit rng)
    places = rng.between(-21, 19) - number.exponent
    answer = longhand.round(on_paper(number), places, context.precision)
    expect_answer(edit context, answer, (edit it) => it.round(number, places))
  }
}

test "reading long text agrees with longhand" (seed: u64) {
  var rng = random.new(seed)
  for _ in 0..100 {
    var context = Context { precision: min(1 + rng.below(24), 18), is_inexact: rng.chance(0.2) }
    sign = if rng.chance(0.5) { "-" } else { "" }
    digits = "0".repeat(rng.below(3)) + any_digits(edit rng, rng.between(1, 45))
    point = rng.between(0, digits.size)
    exponent = rng.between(-1, 1) * 999 + rng.between(-30, 30)
    text = "{sign}{digits[..point]}.{digits[point..]}e{exponent}"

    full = Figure {
      digits: Integer.parse_decimal(sign + digits) else panic("those are digits"),
      exponent: exponent - (digits.size - point),
    }

    answer = longhand.to_precision(full, context.precision)
    expect_answer(edit context, answer, (edit it) => it.parse(text))
  }
}

test "sums and comparisons agree with longhand where lining up the places overflows an Int" {
  gap = each(1..=18)
  sign = each(1, -1)
  for step in [0, 1] {
    a = Number.new(sign * (Int.max_value() / 10.pow(gap) + step), 0)
    for digits in [0, 999_999_999_999_999_999, -999_999_999_999_999_999] {
      b = Number.new(digits, -gap)
      var context = Context.new(18)
      expect_longhand(edit context, :add, a, b)
      expect_longhand(edit context, :subtract, b, a)
      expect a.compare(b) == longhand.compare(on_paper(a), on_paper(b))
    }
  }
}

// Returns a number that has exactly that many digits.
fn with_digits(edit rng: Rng, count: Int) -> Int {
  rng.between(10.pow(count - 1), 10.pow(count) - 1)
}

test "products that come close to a power of ten agree with longhand" (seed: u64) {
  var rng = random.new(seed)
  for _ in 0..30 {
    precision = min(1 + rng.below(24), 18)
    length = rng.between(1, 18)
    b = with_digits(edit rng, length)
    closest = Int(i128(10.pow(precision - 1)) * 10.pow(length) / b)
    for a in closest - 1..=min(closest + 1, 10.pow(18) - 1) {
      var context = Context.new(precision)
      expect_longhand(edit context, :multiply, Number.new(a, -3), Number.new(b, -5))
    }
  }
}

test "long products that are exact or are ties agree with longhand" (seed: u64) {
  var rng = random.new(seed)
  for _ in 0..50 {
    precision = min(1 + rng.below(30), 18)
    fives = rng.between(0, 25)
    b = 5.pow(fives) * [1, 1, 3, -1][rng.below(4)]
    a = with_digits(edit rng, precision).round_down(1 << rng.between(0, fives))
    var context = Context.new(precision)
    expect_longhand(edit context, :multiply, Number.new(a, -3), Number.new(b, -5))
  }
}

test "multiplying by a power of ten agrees with longhand" {
  precision = each(1, 9, 18)
  for digits in [0, 7, 99_999_999, 100_000_000, 999_999_999, 1_000_000_005, 10.pow(18) - 1] {
    for zeros in 0..18 {
      var context = Context.new(precision)
      expect_longhand(edit context, :multiply, Number.new(digits, -9), Number.new(10.pow(zeros), 0))
    }
  }
}

test "quotients agree with longhand at both ends of every pair of bit widths" {
  precision = each(1, 18)
  a_bit = each(0..60)
  ends = List.filled_by(60, bit => [1 << bit, min((2 << bit) - 1, 10.pow(18) - 1)])
  for b_ends in ends {
    for end in 0..2 {
      a = Number.new(ends[a_bit][end], 0)
      var context = Context.new(precision)
      expect_longhand(edit context, :divide, a, Number.new(b_ends[1 - end], 0))
    }
  }
}

test "long quotients that are exact or are ties agree with longhand" (seed: u64) {
  var rng = random.new(seed)
  for _ in 0..50 {
    common = with_digits(edit rng, rng.between(1, 6))
    a = common * with_digits(edit rng, rng.between(1, 12))
    b = common * 2.pow(rng.below(17)) * 5.pow(rng.below(11))
    var context = Context.new(min(1 + rng.below(24), 18))
    expect_longhand(
      edit context,
      :divide,
      Number.new(a, -rng.below(9)),
      Number.new(b, -rng.below(9)),
    )
  }
}

test "rounding agrees with longhand on both sides of each tie and each exact figure" {
  dropped = each(1..=18)
  half = 10.pow(dropped) / 2
  for halves in [1, 2, 3, 10.pow(18) / half - 2, 10.pow(18) / half - 1, 10.pow(18) / half] {
    for digits in max(halves * half - 1, 0)..=min(halves * half + 1, 10.pow(18) - 1) {
      var context = Context.new(18)
      number = Number.new(digits, -2 - dropped)
      answer = longhand.round(on_paper(number), 2, 18)
      expect_answer(edit context, answer, (edit it) => it.round(number, 2))
    }
  }
}
