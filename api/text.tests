import big { Integer }
import random
import ../test_support/longhand { Figure }
import ../test_support/samples {
  any_digits, any_number, any_precision, expect_answer, on_paper, outcome,
}

fn parts(text: Str) -> (Int, Int) {
  number = Number.parse(text)
  (number.coefficient, number.exponent)
}

test parts {
  "2.50"                        => (250, -2)
  "-0.0010"                     => (-10, -4)
  "+7"                          => (7, 0)
  ".5"                          => (5, -1)
  "5."                          => (5, 0)
  "1200"                        => (1200, 0)
  "1.20E+3"                     => (120, 1)
  "0.000"                       => (0, -3)
  "-0.0"                        => (0, -1)
  "0000000000000000000012.5"    => (125, -1)
  "999999999.999999999"         => (999_999_999_999_999_999, -9)
  "1e0000000000000000000000002" => (1, 2)
}

fn printed(coefficient: Int, exponent: Int) -> Text { "{Number.new(coefficient, exponent)}" }

test printed {
  370, -2  => "3.70"
  -370, -3 => "-0.370"
  1, -7    => "0.0000001"
  0, -4    => "0.0000"
  0, 0     => "0"
  1200, 0  => "1200"
  12, 2    => "1.2e3"
  0, 2     => "0e2"
  10, -19  => "0.0000000000000000010"
  -10, -20 => "-0.00000000000000000010"
}

fn reprinted(text: Str) -> Text { "{Number.parse(text)}" }

test reprinted {
  "2.50"      => "2.50"
  "-.5"       => "-0.5"
  "1.2500e3"  => "1250.0"
  "1e-18"     => "0.000000000000000001"
  "-1.50e-20" => "-0.0000000000000000000150"
}

test "a very small number is appended plainly" {
  var line = "drift "
  Number.parse("-1.50e-20").print_to(edit line)
  expect line == "drift -0.0000000000000000000150"
}

test "a plain figure is never shortened" {
  expect reprinted("1e-999") == "0.{"0".repeat(998)}1"
  expect reprinted("0e-999") == "0.{"0".repeat(999)}"

  longest = reprinted("-1.23456789012345678e-999")
  expect longest == "-0.{"0".repeat(998)}123456789012345678"
  expect longest.size == 1019
}

test "a number keeps its exponent if its plain figure wouldn't read back the same" {
  (text, plain) = each(("1.2e3", "1200"), ("-1e1", "-10"), ("0e2", "0"))
  expect Number.parse(plain) != Number.parse(text)
  expect reprinted(text) == text
}

test "a number keeps its exponent if its plain figure would be too long to read back" {
  expect Number.parse("1000000000000000000") fails :too_many_digits
  expect reprinted("1e18") == "1e18"
}

test "malformed text is refused" {
  text = each(
    "",
    " ",
    "-",
    "+",
    ".",
    "-.",
    "e5",
    ".e5",
    "1e",
    "1e+",
    "1e1.5",
    "1e5e5",
    "1.2.3",
    "--1",
    "+-1",
    "1-",
    " 1",
    "1 ",
    "1\n",
    "1,000",
    "1_000",
    "2.5g",
    "0x10",
    "NaN",
    "inf",
    "１",
    "−1",
    "1234567890123456789012345x",
  )

  expect Number.parse(text) fails :malformed
}

test "text that can't be held exactly is refused" {
  expect Number.parse("1234567890123456789") fails :too_many_digits
  expect Number.parse("9".repeat(40)) fails :too_many_digits
  expect Number.parse("1.000000000000000000") fails :too_many_digits
  expect Number.parse(each("1e1000", "10e999", "1e99999999999999999999999")) fails :overflow
  expect Number.parse(each("1e-1000", "0.1e-999", "1e-99999999999999999999999")) fails :underflow
}

test "an exponent can make up for any run of leading zeros" {
  expect parts("0.{"0".repeat(5000)}25e5001") == (25, -1)
}

test "a printed number reads back the same at every exponent" {
  coefficient = each(0, 1, -10, 100_000_000_000_000_000, -999_999_999_999_999_999)
  for first_place in -999..=999 {
    number = Number.new(coefficient, first_place - "{coefficient.abs()}".size + 1)
    expect Number.parse("{number}") == number
  }
}

test "any printed number reads back the same" (seed: u64) {
  var rng = random.new(seed)
  for _ in 0..100 {
    number = any_number(edit rng)
    expect Number.parse("{number}") == number
  }
}

fn parsed(precision: Precision, text: Str) -> Text {
  outcome(precision, (edit context) => context.parse(text))
}

test parsed {
  9, "2.50"                           => "2.50"
  2, "2.5000000000000000000000000"    => "2.5"
  1, "2.5000000000000000000000000"    => "2 inexact"
  1, "-2.5000000000000000000000001"   => "-3 inexact"
  18, "3.14159265358979323846264338"  => "3.14159265358979324 inexact"
  18, "1.000000000000000005000000001" => "1.00000000000000001 inexact"
  2, "9.95e999"                       => "overflow"
  2, "1e-99999999999999999999999"     => "underflow"
  2, "0e99999999999999999999999"      => "0e999"
  2, "1.23456789012345678901234x"     => "malformed"
}

test "digits beyond the twentieth still break a tie and raise the flag" {
  expect parsed(18, "-0.000123456789012345678500000") == "-0.000123456789012345678 inexact"
  expect parsed(18, "-0.000123456789012345678500001") == "-0.000123456789012345679 inexact"
  expect parsed(18, "0.000123456789012345678000000") == "0.000123456789012345678"
}

test "reading long text agrees with longhand" (seed: u64) {
  var rng = random.new(seed)
  for _ in 0..100 {
    var context = Context { precision: any_precision(edit rng), is_inexact: rng.chance(0.2) }
    sign = if rng.chance(0.5) { "-" } else { "" }
    digits = "0".repeat(rng.below(3)) + any_digits(edit rng, rng.between(1, 45))
    point = rng.between(0, digits.size)
    exponent = rng.between(-1, 1) * 999 + rng.between(-30, 30)
    text = "{sign}{digits[..point]}.{digits[point..]}e{exponent}"

    full = Figure {
      digits: Integer.parse_decimal(sign + digits) else panic("those are digits"),
      exponent: exponent - (digits.size - point),
    }

    answer = longhand.to_precision(full, context.precision)
    expect_answer(edit context, answer, (edit it) => it.parse(text))
  }
}

// The text's number has to be within the range.
fn expect_read_as_longhand(text: Str) {
  var context = Context.new(18)
  figure = longhand.read(text) else {
    expect Number.parse(text) fails :malformed
    expect context.parse(text) fails :malformed
    return
  }

  if longhand.length(figure.digits) > 18 {
    expect Number.parse(text) fails :too_many_digits
  } else {
    expect on_paper(Number.parse(text)) == figure
    expect on_paper(context.parse(text)) == figure
  }
}

test "text of every length reads as longhand does, wherever its point is" (seed: u64) {
  var rng = random.new(seed)
  sign = ["", "", "-", "+"][rng.below(4)]
  for count in 1..=21 {
    zeros = if rng.chance(0.3) { rng.below(count) } else { 0 }
    digits = "0".repeat(zeros) + any_digits(edit rng, count - zeros)
    expect_read_as_longhand("{sign}{digits}")
    for point in 0..=count {
      expect_read_as_longhand("{sign}{digits[..point]}.{digits[point..]}")
    }
  }
}

test "every short text of signs, points, digits and e's reads as longhand does" {
  symbols = ["", "0", "7", ".", "+", "-", "e", "E"]
  start = symbols[each(0..symbols.size)] + symbols[each(0..symbols.size)]
  for third in symbols {
    for fourth in symbols {
      for end in ["", "0", "7", "."] { expect_read_as_longhand("{start}{third}{fourth}{end}") }
    }
  }
}

test "a stray character is noticed wherever it is" {
  stray = each(".", "-", "+", "/", ",", ":", " ", "\0", "é", "٣")
  for count in 0..=14 {
    digits = "90817263544536"[..count]
    for point in 0..=count + 1 {
      text = if point > count { "{digits}" } else { "{digits[..point]}.{digits[point..]}" }
      for at in 0..=text.size { expect_read_as_longhand("{text[..at]}{stray}{text[at..]}") }
    }
  }
}

fn expect_written_as_longhand(number: Number) {
  written = longhand.write(on_paper(number))
  expect "{number}" == written

  var line = "µg "
  number.print_to(edit line)
  expect line == "µg {written}"
}

test "numbers of every length print as longhand does, at every exponent near the units" {
  count = each(1..=18)
  mixed = 908_172_635_445_362_718 / 10.pow(18 - count)
  for coefficient in [0, 10.pow(count - 1), 10.pow(count) - 1, mixed, -mixed] {
    for exponent in -40..=3 {
      expect_written_as_longhand(Number.new(coefficient, exponent))
    }
  }
}

test "every three digits print as longhand does" {
  for n in 0..1000 {
    expect_written_as_longhand(Number.new(n * 1_001_001_001, -4))
  }
}

test "any number prints as longhand does" (seed: u64) {
  var rng = random.new(seed)
  for _ in 0..100 { expect_written_as_longhand(any_number(edit rng)) }
}
