// Makes the numbers that tests try, and checks their answers. Evenly drawn digits would seldom give
// a tie, a long carry or the edge of the range, so these favor them.
import random { Rng }
import ../assay { Context, Number, Precision, Problem, Series }
import ./longhand { Answer, Figure, figure }

pub fn any_digits(edit rng: Rng, count: Int) -> Text {
  alphabet = rng.choice(["0123456789", "0123456789", "9", "0", "09", "05", "0005", "4999", "125"])
    else panic("there are alphabets")

  var digits = "{rng.between(1, 9)}"
  if rng.chance(0.5) {
    digits = if alphabet == "9" { "9" } else { "1" }
  }

  for _ in 1..count { digits.push_char(Char(alphabet[rng.below(alphabet.size)])) }
  digits
}

pub fn any_number(edit rng: Rng) -> Number {
  digits = if rng.chance(0.05) { "0" } else { any_digits(edit rng, 1 + rng.below(18)) }
  sign = if rng.chance(0.5) { "-" } else { "" }
  first_place = match rng.below(16) {
    0 => 999 - rng.below(3)
    1 => -999 + rng.below(3)
    2 => rng.below(1999) - 999
    3..=8 => rng.below(51) - 25
    else => rng.below(7) - 3
  }

  coefficient = "{sign}{digits}".to_int() else panic("18 digits fit in an Int")
  Number.new(coefficient, first_place - digits.size + 1) catch e { panic("{e}") }
}

// The greatest precision is where an integer is nearest to overflowing, so it gets extra weight. By
// default it comes up seven times as often as any other.
pub fn any_precision(edit rng: Rng, extra_weight: Size = 6) -> Precision {
  min(1 + rng.below(18 + extra_weight), 18)
}

pub fn on_paper(number: Number) -> Figure { figure(number.coefficient, number.exponent) }

// The plain figure that has that many places, which are zeros up to its last digits.
pub fn tiny_figure(last_digits: Str, places: Int) -> Text {
  "0.{last_digits.pad_start(places, '0')}"
}

// Makes one call, and checks both its result and the flag against the longhand answer.
pub fn expect_answer(
  edit context: Context,
  answer: Answer,
  call: fn(edit Context) -> Number fails Problem,
) {
  was_inexact = context.is_inexact
  match answer {
    :exact(figure) | :inexact(figure) => expect on_paper(call(edit context)) == figure
    :overflow => expect call(edit context) fails :overflow
    :underflow => expect call(edit context) fails :underflow
    :division_by_zero => expect call(edit context) fails :division_by_zero
    :too_many_digits => expect call(edit context) fails :too_many_digits
  }

  expect context.is_inexact == (was_inexact or answer is :inexact(_))
}

// Up to a dozen readings. Most are near the first in value or in place, so that they tie, cancel,
// or come close to the most digits that a series allows.
pub fn any_readings(edit rng: Rng) -> List<Number> {
  first = any_number(edit rng)
  kinds = rng.between(1, 7)
  List.filled_by(rng.below(13), _ => {
    other = any_number(edit rng)
    (coefficient, exponent) = match rng.below(kinds) {
      0 => (first.coefficient + rng.between(-1, 1) * 5, first.exponent)
      1 => (first.coefficient / 10, first.exponent + 1)
      2 => (-first.coefficient, first.exponent)
      3 => (0, first.exponent + rng.between(-12, 30))
      4 | 5 => (other.coefficient, first.exponent + rng.between(-14, 14))
      else => (other.coefficient, other.exponent)
    }

    // A neighbor of a number at the edge of the range may not exist.
    Number.new(coefficient, exponent) catch _ { first }
  })
}

// Makes a series from text such as "2.5 2.50".
pub fn series_of(readings: Str) -> Series {
  var series = Series.new()
  for reading in readings.words() { series.add(Number.parse(reading)) }
  series
}

// Makes a series with that many copies of each reading, by doubling.
pub fn repeated(readings: Str, copies: Int) -> Series {
  var series = Series.new()
  for bit in reverse 0..30 {
    series.join(series)
    if ((copies >> bit) & 1) == 1 { series.join(series_of(readings)) }
  }

  series
}

// Prints what a call gives in a fresh context, and whether it raised the flag.
pub fn outcome(precision: Precision, call: fn(edit Context) -> Number fails Problem) -> Text {
  var context = Context.new(precision)
  answer = "{call(edit context)}" catch problem { problem.name }
  if context.is_inexact { "{answer} inexact" } else { answer }
}
