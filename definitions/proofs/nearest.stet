// Lemmas that turn a nearest whole number into an answer.

part of paper

// The whole number that's nearest to top / unit is `digits`, which is even if there's a tie.
pub spec fn is_nearest(digits: Int, top: Int, unit: Int) -> Bool {
  error = size(top - digits * unit)
  2 * error < unit or (2 * error == unit and digits % 2 == 0)
}

pub proof fn nearest_rounds(x: Exact, top: Int, bottom: Int, place: Int, digits: Int) {
  require x.has_size(top, bottom, place), x.has_sign_of(digits)
  require is_nearest(size(digits), top, bottom)
  claim x.rounds_to(digits, place)
  claim x.equals(digits, place) == (top == size(digits) * bottom)

  against_fraction(x, top, bottom, place, size(digits), 0)
  against_fraction(x, top, bottom, place, 10 * size(digits) - 5, 1)
  against_fraction(x, top, bottom, place, 10 * size(digits) + 5, 1)
}

// This is how every operation rounds: it scales the value to fill the precision, takes the nearest
// whole number, and drops a zero if that carries. The value may be a twentieth short of filling it.
pub proof fn nearest_is_answer(
  x: Exact,
  top: Int,
  bottom: Int,
  place: Int,
  nearest: Int,
  precision: Int,
) {
  require precision >= 1, x.has_size(top, bottom, place), is_nearest(nearest, top, bottom)
  require pow10(precision - 1) * bottom - bottom / 20 <= top < pow10(precision) * bottom
  require top != nearest * bottom or place >= x.written_to

  spec has_carried = nearest == pow10(precision)
  spec kept = if has_carried { pow10(precision - 1) } else { nearest }
  spec digits = if x.numerator < 0 { -kept } else { kept }
  claim pow10(precision - 1) <= nearest <= pow10(precision)
  claim x.has_answer(digits, place + Int(has_carried), precision)
  claim x.equals(digits, place + Int(has_carried)) == (top == nearest * bottom)

  least = pow10(precision - 1)
  if has_carried {
    against_fraction(x, top, bottom, place, 10 * least, 0)
    against_padded(x, least, place + 1, 1)
    against_fraction(x, top, bottom, place, 10 * least - 5, 0)
    against_fraction(x, top, bottom, place, 100 * least - 5, 1)
  } else {
    nearest_rounds(x, top, bottom, place, digits)
    against_fraction(x, top, bottom, place, 100 * least - 5, 2)
  }
}

// Values of the same size compare alike with every figure that `has_answer` looks at.
proof fn same_size(x: Exact, y: Exact, digits: Int, place: Int, precision: Int) {
  require not x.is_root, x.denominator > 0, y.has_size(size(x.numerator), x.denominator, x.exponent)

  spec least = pow10(precision - 1)
  claim x.against(digits, place) == y.against(digits, place)
  claim x.against(10 * digits - 5, place - 1) == y.against(10 * digits - 5, place - 1)
  claim x.against(10 * digits + 5, place - 1) == y.against(10 * digits + 5, place - 1)
  claim x.against(100 * least - 5, place - 2) == y.against(100 * least - 5, place - 2)

  against_same_size(x, y, digits, place)
}

// Changing a value's sign changes only its answer's sign.
pub proof fn negated_answer(x: Exact, digits: Int, place: Int, precision: Int) {
  require not x.is_root, x.denominator > 0, precision >= 1, x.has_answer(digits, place, precision)

  spec negated = Exact { ..x, numerator: -x.numerator }
  claim negated.has_answer(-digits, place, precision)
  claim negated.equals(-digits, place) == x.equals(digits, place)
  claim (digits < 0) == (x.numerator < 0)

  answer_range(x, digits, place, precision)
}

// A figure that already fills the precision has the same answer with zeros added.
pub proof fn padded_answer(
  n: Int,
  exponent: Int,
  zeros: Int,
  digits: Int,
  place: Int,
  precision: Int,
) {
  spec padded = figure(n * pow10(zeros), exponent - zeros)

  require precision >= 1, n >= pow10(precision - 1), zeros >= 0
  require padded.has_answer(digits, place, precision)

  claim figure(n, exponent).has_answer(digits, place, precision)
  claim figure(n, exponent).equals(digits, place) == padded.equals(digits, place)

  scaling_keeps_order(1, n, pow10(zeros))
  same_size(
    figure(n * pow10(zeros), exponent - zeros),
    figure(n, exponent),
    size(digits),
    place,
    precision,
  )
  if place < exponent {
    against_at(figure(n, exponent), size(digits), place, place)
    scaling_keeps_order(10, pow10(exponent - place), n)
  }
}
