// Decimal floating-point arithmetic that gets the figures a technician would get on paper.
//
// A Number keeps its trailing zeros. A Context does the arithmetic, at a working precision, and
// remembers whether rounding has changed a value. A Series gathers readings without rounding them.

pub module

part api/arithmetic, api/context, api/places, api/series, api/summary, api/text
part definitions/answers, proofs/assay

import decimal
import ./definitions/ledger
import ./definitions/notation
import ./definitions/paper { Exact, figure, size }
import ./digits { Length, count_digits, power_as_fraction, power_of_ten, wide_power_of_ten }
import ./products
import ./quotients
import ./rounding { Rounded }
import ./short_printing
import ./short_reading { read_by_bytes, read_by_words }
import ./tallies { Tally }
import ./workings { Working, max_working_digits }

// The most digits that a number can have. A product of two such numbers fits in an i128.
pub const max_precision = 18

// The limits on the power of ten that a number's first digit stands for, which is the exponent that
// it has in scientific notation.
pub const max_exponent = 999
pub const min_exponent = -999

pub type Coefficient = Int where -1_000_000_000_000_000_000 < it < 1_000_000_000_000_000_000

// The power of ten that a number's last digit stands for.
pub type Exponent = Int where min_exponent - max_precision < it <= max_exponent

// The value coefficient * 10^exponent. 2.50 is 250 and -2, while 2.5 is 25 and -1.
pub type Number { pub readonly coefficient: Coefficient, pub readonly exponent: Exponent }
  claim paper.is_in_range(@coefficient, @exponent)

// `==` tells 2.50 from 2.5, as a reader would. `compare` goes by value alone.
Number is Equal

// 0, with no places. Don't test for a zero with `==`, which compares the places too: 2.50 less 2.50
// is 0.00, and that isn't `== zero`. `number.compare(zero) == 0` finds a zero with any places.
pub const zero: Number = Number { coefficient: 0, exponent: 0 }

pub type Problem =
  | malformed
  | too_many_digits
  | overflow
  | underflow
  | division_by_zero
  | too_many_readings
  | too_few_readings

Problem is Shown {
  fn text(self) -> Text {
    match self {
      :malformed => "the text isn't a decimal number"
      :too_many_digits => "too many digits: a number holds {max_precision}, "
        + "a figure rounded to a place must fit the precision, "
        + "and a series' readings must fit {max_reading_digits} at its finest place"
      :overflow => "the number's exponent is above {max_exponent}"
      :underflow => "the number's exponent is below {min_exponent}"
      :division_by_zero => "division by zero"
      :too_many_readings => "a series can't hold over {max_readings} readings"
      :too_few_readings => "the series has too few readings for that figure"
    }
  }
}

// Returns coefficient * 10^exponent, with exactly those digits.
pub fn Number.new(coefficient: Int, exponent: Int) -> Number fails Problem {
  claim never panics
  claim terminates
  claim if succeeds { result.is_exactly(figure(coefficient, exponent)) }
  claim if fails problem { problem == holding_problem(figure(coefficient, exponent)) }

  digits = Coefficient.of(coefficient) else fail :too_many_digits
  proof paper.range_by_length(digits, exponent, count_digits(digits.abs()))
  if is_clear_of_edges(exponent) { return Number { coefficient: digits, exponent } }
  if exponent > max_exponent { fail :overflow }

  first_place = exponent + (count_digits(digits.abs()) - 1)
  if first_place > max_exponent { fail :overflow }
  if first_place < min_exponent { fail :underflow }
  Number { coefficient: digits, exponent }
}

// With such an exponent, a number is in range however many digits it has.
inline fn is_clear_of_edges(exponent: Int) -> Bool {
  min_exponent <= exponent <= max_exponent - max_precision
}

inline fn Number.as_working(self) -> Working {
  Working { digits: @coefficient, exponent: @exponent }
}

// Returns -1, 0 or 1 as this number is less than, equal to or greater than the other in value.
// Trailing zeros make no difference.
pub inline fn Number.compare(self, other: Number) -> Int {
  claim never allocates
  claim never panics
  claim terminates

  // Written out to the finer one's last place, the two are whole numbers in that order.
  spec place = min(@exponent, other.exponent)
  spec own = @coefficient * pow10(@exponent - place)
  spec others = other.coefficient * pow10(other.exponent - place)
  claim result == if own < others { -1 } else if own > others { 1 } else { 0 }

  if aligned(self, other) is some((left, right)) { return Int(left > right) - Int(left < right) }

  // A shift of max_precision places already puts any digit beyond all of the other number's.
  gap = (@exponent - other.exponent).clamp(-max_precision, max_precision)
  (own_scale, other_scale) = power_as_fraction(gap)
  difference = i128(@coefficient) * own_scale - i128(other.coefficient) * other_scale

  // This is its sign, with no branch. The shift gives -1 if it's negative and 0 if it isn't, and
  // -1 | 1 is still -1.
  Int(difference >> 127) | Int(difference != 0)
}

// Returns both coefficients, written out to the finer number's last place, unless that may take
// more than an Int. It takes no branch on which is the finer, since that varies from reading to
// reading.
inline fn aligned(a: Number, b: Number) -> (Int, Int)? {
  gap = a.exponent - b.exponent
  if not (-max_precision <= gap <= max_precision) { return none }
  (a_scale, b_scale) = power_as_fraction(gap)
  (try a.coefficient.checked_mul(a_scale), try b.coefficient.checked_mul(b_scale))
}
