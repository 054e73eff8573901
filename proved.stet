// Laws that no one function's claims can state.

import ./assay { Context, Number, Precision }
import ./definitions/ledger
import ./definitions/notation
import ./definitions/paper { Exact, size }

// A printed number reads back with the same digits and trailing zeros.
pub proof fn printed_reads_back(number: Number) {
  claim Number.parse("{number}") == number

  count = paper.length(size(number.coefficient))
  paper.range_by_length(number.coefficient, number.exponent, count)
  notation.written_reads_back(number.coefficient, number.exponent)
}

// Unless a number stops short of the units, its reader sees only a sign, a whole part with no spare
// zero in front, and a point with all of its places. That checks what `notation.write` says.
pub proof fn printed_is_plain(number: Number) {
  spec text = "{number}".bytes
  spec places = -number.exponent
  spec start = Int(number.coefficient < 0)
  spec point = text.size - places - Int(places > 0)

  require number.exponent <= 0

  claim start < point and notation.is_plain(text[start..], point - start)
  claim (text[0] == '-') == (number.coefficient < 0)
  claim if text[start] == '0' { point == start + 1 }

  if number.coefficient != 0 { notation.no_leading_zero(size(number.coefficient)) }
}

// A total of readings from one balance is exact for as long as the precision has room for it. That
// checks what `paper.sum` and `has_answer` say of an exact sum.
internal fn equal_places_add_exactly(edit context: Context, a: Number, b: Number) -> Number {
  spec sum = a.coefficient + b.coefficient
  proved require a.exponent == b.exponent, size(sum) < pow10(context.precision)

  // With such an exponent, any 18 digits are in range.
  proved require -999 <= a.exponent <= 982
  claim succeeds and result.coefficient == sum and result.exponent == a.exponent
  claim context.is_inexact == old context.is_inexact

  spec x = paper.sum(a.coefficient, a.exponent, b.coefficient, b.exponent)

  // The plain sum is a right answer, and there's only one.
  prove x.has_answer(sum, a.exponent, context.precision) and x.equals(sum, a.exponent)
  proof paper.answer_range(x, sum, a.exponent, context.precision)

  total = context.add(a, b)
  proof if sum != 0 {
    if total.exponent <= a.exponent {
      only_one_answer(x, total.coefficient, total.exponent, sum, a.exponent, context.precision)
    } else {
      only_one_answer(x, sum, a.exponent, total.coefficient, total.exponent, context.precision)
    }
  }

  total
}

// Dividing a product by one factor gives back the other, with no zero made up or lost. That checks
// what `paper.quotient` says of zeros. It leaves out 6 / 0.02, which is 300 and not 3e2.
internal fn dividing_back_gives_other_factor(
  product: Number,
  factor: Number,
  other: Number,
  precision: Precision,
) -> Number {
  proved require factor.coefficient != 0, size(other.coefficient) < pow10(precision)
  proved require product.coefficient == factor.coefficient * other.coefficient
  proved require product.exponent == factor.exponent + other.exponent
  proved require product.exponent > 0 or other.exponent <= 0
  claim succeeds and result == other

  spec x =
    paper.quotient(product.coefficient, product.exponent, factor.coefficient, factor.exponent)

  // The other factor is a right answer, and there's only one.
  prove x.has_answer(other.coefficient, other.exponent, precision)
  proof paper.answer_range(x, other.coefficient, other.exponent, precision)

  var context = Context.new(precision)
  quotient = context.divide(product, factor)
  proof if other.coefficient != 0 {
    if quotient.exponent <= other.exponent {
      only_one_answer(
        x, quotient.coefficient, quotient.exponent, other.coefficient, other.exponent, precision,
      )
    } else {
      only_one_answer(
        x, other.coefficient, other.exponent, quotient.coefficient, quotient.exponent, precision,
      )
    }
  }

  quotient
}

// How far a figure is from the true value, in units of 10^base / denominator.
spec fn distance(x: Exact, digits: Int, place: Int, base: Int) -> Int {
  size(x.numerator * pow10(x.exponent - base) - digits * x.denominator * pow10(place - base))
}

// The arithmetic is proved to give what `has_answer` asks for, so these two check that definition.
// No figure that fits the precision is nearer to the true value than the answer, and the answer
// counts as exact just when it's no distance away.
pub proof fn nothing_is_nearer(
  x: Exact,
  digits: Int,
  place: Int,
  rival: Int,
  rival_place: Int,
  precision: Int,
) {
  spec base = min(min(place - 2, rival_place), x.exponent)

  require x.denominator > 0, precision >= 1, x.has_answer(digits, place, precision)
  require not x.is_root, size(rival) < pow10(precision)

  claim distance(x, digits, place, base) <= distance(x, rival, rival_place, base)
  claim x.equals(digits, place) == (distance(x, digits, place, base) == 0)

  lowest = min(min(place - 2, rival_place), x.exponent)
  n = size(digits)
  least = pow10(precision - 1)
  value = size(x.numerator) * pow10(x.exponent - lowest)
  hundredth = x.denominator * pow10(place - 2 - lowest)
  other = size(rival) * x.denominator * pow10(rival_place - lowest)
  prove pow10(place - lowest) == 100 * pow10(place - 2 - lowest)
  prove distance(x, digits, place, lowest) == size(value - 100 * n * hundredth)
  paper.against_at(x, n, place, lowest)
  if not x.equals(digits, place) {
    paper.against_at(x, 10 * n - 5, place - 1, lowest)
    paper.against_at(x, 10 * n + 5, place - 1, lowest)
    paper.against_at(x, 100 * least - 5, place - 2, lowest)
    prove size(value - 100 * n * hundredth) <= 50 * hundredth
    if rival_place >= place {
      steps = size(rival) * pow10(rival_place - place)
      pow10_of_sum(rival_place - place, place - lowest)
      scaling_keeps_order(steps, n, hundredth)
    } else {
      pow10_grows(rival_place - lowest, place - 1 - lowest)
      prove other <= (100 * least - 10) * hundredth
    }
  }
}

// It leaves no choice of digits or of trailing zeros.
pub proof fn only_one_answer(
  x: Exact,
  digits: Int,
  place: Int,
  other: Int,
  other_place: Int,
  precision: Int,
) {
  require x.denominator > 0, precision >= 1, place <= other_place
  require x.has_answer(digits, place, precision), x.has_answer(other, other_place, precision)
  claim digits == other and place == other_place

  least = pow10(precision - 1)
  zeros = other_place - place
  if zeros == 0 {
    one_nearest(x, digits, other, place)
  } else if size(other) < least {
    padded = other * pow10(zeros)
    paper.against_padded(x, size(other), other_place, zeros)
    exact_rounds(x, padded, place)
    one_nearest(x, digits, padded, place)
  } else {
    prove x.against(100 * least - 5, other_place - 2) >= 0 by {
      paper.against_larger(x, 100 * least - 5, other_place - 2, size(other), other_place)
      if size(other) > least {
        paper.against_larger(
          x,
          100 * least - 5,
          other_place - 2,
          10 * size(other) - 5,
          other_place - 1,
        )
      }
    }

    paper.against_larger(x, 100 * least - 5, place - 1, 100 * least - 5, other_place - 2)
    paper.rounded_reaches(x, digits, place, precision)
  }
}

proof fn exact_rounds(x: Exact, digits: Int, place: Int) {
  require x.denominator > 0, x.equals(digits, place)
  claim x.rounds_to(digits, place)

  paper.against_larger(x, 10 * size(digits) - 5, place - 1, size(digits), place)
  paper.against_larger(x, size(digits), place, 10 * size(digits) + 5, place - 1)
}

// Nor does `rounds_to`, which is what `round` is proved to give.
pub proof fn one_nearest(x: Exact, digits: Int, other: Int, place: Int) {
  require x.denominator > 0, x.rounds_to(digits, place), x.rounds_to(other, place)
  claim digits == other

  (low, high) = (min(size(digits), size(other)), max(size(digits), size(other)))
  if low < high {
    paper.against_larger(x, 10 * low + 5, place - 1, 10 * high - 5, place - 1)
  }
}

// A series' claims speak only of its list of readings, which `add` and `join` append to. Reordering
// that list changes no true value, so by the two laws above it changes no figure, zero or flag.
pub proof fn order_changes_no_figure(a: [Number], b: [Number]) {
  require is_permutation(a, b)
  claim a.size == b.size and ledger.fits(ledger.column(a)) == ledger.fits(ledger.column(b))
  claim ledger.total(a) == ledger.total(b) and ledger.mean(a) == ledger.mean(b)
  claim ledger.range(a) == ledger.range(b)
  claim ledger.standard_deviation(a) == ledger.standard_deviation(b)

  ledger.reordered_column(a, b)
  ledger.reordered_values(ledger.column(a), ledger.column(b))
}

// Nor does it change which reading is the lowest or the highest, down to its zeros.
pub proof fn order_changes_no_extreme(x: Number, a: [Number], y: Number, b: [Number], side: Int) {
  require is_permutation(a, b), size(side) == 1
  require ledger.is_extreme(x, a, side), ledger.is_extreme(y, b, side)
  claim x == y
}
