// Makes the numbers that tests try. Evenly drawn digits would seldom give a tie, a long carry or
// the edge of the range, so these favor them.
import random { Rng }
import ./assay { Number }
import ./longhand { Figure, figure }

pub fn any_digits(edit rng: Rng, count: Int) -> Text {
  alphabet = rng.choice(["0123456789", "0123456789", "9", "0", "09", "05", "0005", "4999", "125"])
    else panic("there are alphabets")

  var digits = "{rng.between(1, 9)}"
  if rng.chance(0.5) {
    digits = if alphabet == "9" { "9" } else { "1" }
  }

  for _ in 1..count { digits.push_char(Char(alphabet[rng.below(alphabet.size)])) }
  digits
}

pub fn any_number(edit rng: Rng) -> Number {
  digits = if rng.chance(0.05) { "0" } else { any_digits(edit rng, 1 + rng.below(18)) }
  sign = if rng.chance(0.5) { "-" } else { "" }
  first_place = match rng.below(16) {
    0 => 999 - rng.below(3)
    1 => -999 + rng.below(3)
    2 => rng.below(1999) - 999
    3..=8 => rng.below(51) - 25
    else => rng.below(7) - 3
  }

  coefficient = "{sign}{digits}".to_int() else panic("18 digits fit in an Int")
  Number.new(coefficient, first_place - digits.size + 1) catch e { panic("{e}") }
}

pub fn on_paper(number: Number) -> Figure { figure(number.coefficient, number.exponent) }
