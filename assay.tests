import random
import ./longhand
import ./samples { any_number, on_paper }

test "a number has at most 18 digits" {
  sign = each(1, -1)
  expect Number.new(sign * 999_999_999_999_999_999, 0) succeeds
  expect Number.new(sign * 1_000_000_000_000_000_000, 0) fails :too_many_digits
  expect Number.new(each(Int.min_value(), Int.max_value()), 0) fails :too_many_digits
}

test "the range is measured at a number's first digit" {
  expect Number.new(99, 998) succeeds
  expect Number.new(100, 998) fails :overflow
  expect Number.new(100_000_000_000_000_000, -1016) succeeds
  expect Number.new(99, -1001) fails :underflow
  expect Number.new(0, 1000) fails :overflow
  expect Number.new(0, -1000) fails :underflow
  expect Number.new(10, Int.max_value()) fails :overflow
  expect Number.new(10, Int.min_value()) fails :underflow
}

test "2.50 and 2.5 have the same value, but aren't the same figure" {
  expect Number.new(250, -2).compare(Number.new(25, -1)) == 0
  expect Number.new(250, -2) != Number.new(25, -1)
}

test "numbers whose exponents are far apart compare by value" {
  expect Number.new(1, 18).compare(Number.new(999_999_999_999_999_999, 0)) == 1
  expect Number.new(-1, 999).compare(Number.new(-1, -999)) == -1
  expect Number.new(0, 999).compare(Number.new(1, -999)) == -1
  expect Number.new(0, 999).compare(Number.new(0, -999)) == 0
}

test "comparing agrees with longhand" (seed: u64) {
  var rng = random.new(seed)
  for _ in 0..100 {
    a = any_number(edit rng)
    b = any_number(edit rng)
    expect a.compare(b) == longhand.compare(on_paper(a), on_paper(b))
  }
}

test "each problem says what went wrong, and a range error names the limit" {
  expect "{Problem.malformed}" == "the text isn't a decimal number"
  expect "{Problem.too_many_digits}" == "the number needs more digits than the precision allows"
  expect "{Problem.division_by_zero}" == "division by zero"
  expect "{Problem.overflow}" == "the number's exponent is above 999"
  expect "{Problem.underflow}" == "the number's exponent is below -999"
  expect "{Problem.too_many_readings}" == "a series can't hold over 1000000000 readings"
  expect "{Problem.too_few_readings}" == "the series has too few readings for that figure"
}
