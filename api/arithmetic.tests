import random { Rng }
import ../test_support/longhand { Answer }
import ../test_support/samples {
  any_number, any_precision, expect_answer, on_paper, outcome, tiny_figure,
}

table Operation | symbol: Str {
  add           | "+"
  subtract      | "-"
  multiply      | "*"
  divide        | "/"
}

fn Context.apply(edit self, operation: Operation, a: Number, b: Number) -> Number {
  match operation {
    :add => @add(a, b)
    :subtract => @subtract(a, b)
    :multiply => @multiply(a, b)
    :divide => @divide(a, b)
  }
}

fn by_longhand(operation: Operation, a: Number, b: Number, precision: Precision) -> Answer {
  match operation {
    :add => longhand.add(on_paper(a), on_paper(b), precision)
    :subtract => longhand.subtract(on_paper(a), on_paper(b), precision)
    :multiply => longhand.multiply(on_paper(a), on_paper(b), precision)
    :divide => longhand.divide(on_paper(a), on_paper(b), precision)
  }
}

// Works out a sum such as "2.50 + 1.20".
fn work(precision: Precision, sum: Str) -> Text {
  [a, symbol, b] = sum.words().list() else panic("a sum has three words")
  operation = Operation.all.first_where(o => o.symbol == symbol) else panic("no such symbol")
  outcome(precision, (edit context) => context.apply(operation, Number.parse(a), Number.parse(b)))
}

test "sums keep their trailing zeros" {
  expect work(9, "2.50 + 1.20") == "3.70"
  expect work(9, "12 + 0.000") == "12.000"
  expect work(9, "25.1040 - 25.1040") == "0.0000"
  expect work(9, "1.3 - 2.07") == "-0.77"
  expect work(9, "0e50 + 1.50") == "1.50"
}

test "a tie goes to the even digit, whatever the sign" {
  expect work(3, "1.00 + 0.005") == "1.00 inexact"
  expect work(3, "1.01 + 0.005") == "1.02 inexact"
  expect work(3, "-1.00 - 0.005") == "-1.00 inexact"
  expect work(3, "-1.01 - 0.005") == "-1.02 inexact"
  expect work(3, "9.99 + 0.005") == "10.0 inexact"
}

test "a sum is rounded once, and its operands never" {
  expect work(3, "1.01 + 0.0049") == "1.01 inexact"
  expect work(3, "1.0049 + 0.0002") == "1.01 inexact"
  expect work(3, "1000.0004 - 1000.0001") == "0.0003"
}

test "dropping zeros isn't inexact" {
  expect work(3, "2.5000 + 1.2000") == "3.70"
  expect work(18, "1 + 0e-900") == "1.00000000000000000"
}

test "a far smaller number still breaks a tie and raises the flag" {
  expect work(2, "1.25 + 1e-900") == "1.3 inexact"
  expect work(2, "1.35 - 1e-900") == "1.3 inexact"
  expect work(18, "1 - 1e-900") == "1.00000000000000000 inexact"
  expect work(18, "1 - 5.00000000000000001e-19") == "0.999999999999999999 inexact"
  expect work(18, "1 - 5.00000000000000000e-19") == "1.00000000000000000 inexact"
}

test "a sum can leave the range" {
  expect work(3, "9.99e999 + 4e996") == "9.99e999 inexact"
  expect work(3, "9.99e999 + 5e996") == "overflow"
  expect work(3, "1.1e-999 - 1.0e-999") == "underflow"
  expect work(3, "1.1e-999 - 1.1e-999") == tiny_figure("0", places: 999)
}

test "a product has the places of both factors" {
  expect work(9, "2.50 * 1.20") == "3.0000"
  expect work(9, "-0.5 * 0.00") == "0.000"
  expect work(3, "2.50 * 1.20") == "3.00"
}

test "a product is rounded once, from all 36 of its digits" {
  expect work(2, "2.5 * 0.5") == "1.2 inexact"
  expect work(2, "2.7 * -0.5") == "-1.4 inexact"
  expect work(18, "999999999999999999 * 999999999999999999") == "9.99999999999999998e35 inexact"

  expect work(1, "1.66666666666666667 * 1.50000000000000000") == "3 inexact"

  // These are 3.5 less 3.5e-32, 2.5 plus 2.5e-24, and 1 less 1e-34.
  expect work(1, "3.50000000000000035 * 0.9999999999999999") == "3 inexact"
  expect work(1, "2.500000025 * 0.9999999900000001") == "3 inexact"
  expect work(1, "1.00000000000000001 * 0.99999999999999999") == "1 inexact"
}

test "a product can leave the range, unless it's zero" {
  expect work(9, "1e500 * 1e499") == "1e999"
  expect work(9, "1e500 * -1e500") == "overflow"
  expect work(9, "1e-500 * 1e-500") == "underflow"
  expect work(2, "9.99e-500 * 1e-500") == tiny_figure("10", places: 1000) + " inexact"
  expect work(9, "0e500 * 1e500") == "0e999"
  expect work(9, "0e-500 * 1e-500") == tiny_figure("0", places: 999)
}

test "an exact quotient has the zeros that long division writes" {
  expect work(18, "2.40 / 2") == "1.20"
  expect work(18, "2.400 / -2.0") == "-1.20"
  expect work(18, "1 / 4") == "0.25"
  expect work(18, "7 / 7") == "1"
  expect work(18, "1000 / 10") == "100"
  expect work(18, "6 / 0.02") == "300"
  expect work(18, "6e6 / 2") == "3e6"
  expect work(18, "0.000 / 2.0") == "0.00"
  expect work(18, "0 / 1.2345") == "0"
  expect work(2, "6 / 0.02") == "3.0e2"
}

test "a quotient isn't written out with zeros if its dividend stops short of the units" {
  expect work(18, "6e6 / 0.02") == "3e8"
  expect work(18, "1.2e3 / 0.1") == "1.2e4"
  expect work(18, "-5e2 / 0.001") == "-5e5"
  expect work(18, "6.00e6 / 0.02") == "3.00e8"
  expect work(18, "1e1 / 0.004") == "2.5e3"
  expect work(18, "0e3 / 0.01") == "0e5"
}

test "an inexact quotient fills the precision" {
  expect work(5, "2 / 3") == "0.66667 inexact"
  expect work(18, "-1 / -3") == "0.333333333333333333 inexact"
  expect work(2, "1 / 8") == "0.12 inexact"
  expect work(2, "3 / 8") == "0.38 inexact"
  expect work(2, "1 / 7.99999999999999999") == "0.13 inexact"
  expect work(4, "1 / 1.00001") == "1.000 inexact"
}

test "what's left from checking a ratio prints plainly" {
  var context = Context.new(18)
  single = context.divide(Number.parse("1"), Number.parse("30"))
  expect "{single}" == "0.0333333333333333333"
  expect "{context.subtract(single, single)}" == "0.0000000000000000000"

  double = context.divide(Number.parse("2"), Number.parse("30"))
  expect "{double}" == "0.0666666666666666667"
  expect "{context.subtract(context.subtract(double, single), single)}" == "0.0000000000000000001"
}

test "a division can fail" {
  expect work(9, each("1 / 0", "0 / 0", "-2.5 / 0.000")) == "division_by_zero"
  expect work(9, "1e999 / 0.1") == "overflow"
  expect work(9, "1e-999 / 2") == "underflow"
}

fn expect_longhand(edit context: Context, operation: Operation, a: Number, b: Number) {
  answer = by_longhand(operation, a, b, context.precision)
  expect_answer(edit context, answer, (edit it) => it.apply(operation, a, b))
}

test "every operation agrees with longhand" (seed: u64) {
  var rng = random.new(seed), context = Context.new(18)
  for _ in 0..50 {
    a = any_number(edit rng)
    b = any_number(edit rng)
    for operation in Operation.all {
      context.precision = any_precision(edit rng)
      if rng.chance(0.8) { context.clear_inexact() }
      expect_longhand(edit context, operation, a, b)
    }
  }
}

test "awkward digits agree with longhand at every gap between their exponents" {
  awkward = [0, 1, 25, 500_000_000_000_000_000, 500_000_000_000_000_001, 999_999_999_999_999_999]
  precision = each(1, 17, 18)
  a = Number.new(awkward[each(0..awkward.size)], 0)
  for digits in awkward {
    for gap in 0..40 {
      for operation in Operation.all {
        var context = Context.new(precision)
        expect_longhand(edit context, operation, a, Number.new(digits, -gap))
      }
    }
  }
}

test "small numbers, where ties are common, agree with longhand" {
  operation = each(Operation.all)
  precision = each(1, 2)
  for a in -10..=110 by 3 {
    for b in 0..=40 {
      var context = Context.new(precision)
      expect_longhand(edit context, operation, Number.new(a, 0), Number.new(b, -1))
    }
  }
}

test "dividing back is exact, and gives the same figure or that figure written out" (
  a: i32,
  b: i16,
) {
  for mass_place in -6..=6 {
    for factor_place in -6..=6 {
      var context = Context.new(18)
      mass = Number.new(a, mass_place)
      factor = Number.new(b, factor_place)
      product = context.multiply(mass, factor)
      if b == 0 { continue }

      quotient = context.divide(product, factor)
      if product.exponent > 0 or mass.exponent <= 0 {
        expect quotient == mass
      } else {
        expect quotient == Number.new(a * 10.pow(mass_place), 0)
      }

      expect not context.is_inexact
    }
  }
}

test "sums and comparisons agree with longhand where lining up the places overflows an Int" {
  gap = each(1..=18)
  sign = each(1, -1)
  for step in [0, 1] {
    a = Number.new(sign * (Int.max_value() / 10.pow(gap) + step), 0)
    for digits in [0, 999_999_999_999_999_999, -999_999_999_999_999_999] {
      b = Number.new(digits, -gap)
      var context = Context.new(18)
      expect_longhand(edit context, :add, a, b)
      expect_longhand(edit context, :subtract, b, a)
      expect a.compare(b) == longhand.compare(on_paper(a), on_paper(b))
    }
  }
}

// Returns a number that has exactly that many digits.
fn with_digits(edit rng: Rng, count: Int) -> Int {
  rng.between(10.pow(count - 1), 10.pow(count) - 1)
}

test "products that come close to a power of ten agree with longhand" (seed: u64) {
  var rng = random.new(seed)
  for _ in 0..30 {
    precision = any_precision(edit rng)
    length = rng.between(1, 18)
    b = with_digits(edit rng, length)
    closest = Int(i128(10.pow(precision - 1)) * 10.pow(length) / b)
    for a in closest - 1..=min(closest + 1, 10.pow(18) - 1) {
      var context = Context.new(precision)
      expect_longhand(edit context, :multiply, Number.new(a, -3), Number.new(b, -5))
    }
  }
}

test "long products that are exact or are ties agree with longhand" (seed: u64) {
  var rng = random.new(seed)
  for _ in 0..50 {
    // A product's estimate is furthest out at 18 digits, so this favors that even more.
    precision = any_precision(edit rng, extra_weight: 12)
    fives = rng.between(0, 25)
    b = 5.pow(fives) * [1, 1, 3, -1][rng.below(4)]
    a = with_digits(edit rng, precision).round_down(1 << rng.between(0, fives))
    var context = Context.new(precision)
    expect_longhand(edit context, :multiply, Number.new(a, -3), Number.new(b, -5))
  }
}

test "multiplying by a power of ten agrees with longhand" {
  precision = each(1, 9, 18)
  for digits in [0, 7, 99_999_999, 100_000_000, 999_999_999, 1_000_000_005, 10.pow(18) - 1] {
    for zeros in 0..18 {
      var context = Context.new(precision)
      expect_longhand(edit context, :multiply, Number.new(digits, -9), Number.new(10.pow(zeros), 0))
    }
  }
}

test "quotients agree with longhand at both ends of every pair of bit widths" {
  precision = each(1, 18)
  a_bit = each(0..60)
  ends = List.filled_by(60, bit => [1 << bit, min((2 << bit) - 1, 10.pow(18) - 1)])
  for b_ends in ends {
    for end in 0..2 {
      a = Number.new(ends[a_bit][end], 0)
      var context = Context.new(precision)
      expect_longhand(edit context, :divide, a, Number.new(b_ends[1 - end], 0))
    }
  }
}

test "long quotients that are exact or are ties agree with longhand" (seed: u64) {
  var rng = random.new(seed)
  for _ in 0..50 {
    common = with_digits(edit rng, rng.between(1, 6))
    a = common * with_digits(edit rng, rng.between(1, 12))
    b = common * 2.pow(rng.below(17)) * 5.pow(rng.below(11))
    var context = Context.new(any_precision(edit rng))
    expect_longhand(
      edit context,
      :divide,
      Number.new(a, -rng.below(9)),
      Number.new(b, -rng.below(9)),
    )
  }
}
