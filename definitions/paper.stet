// What working on paper gives, for the claims to use. None of this is compiled, its integers have
// no limit, and it shares no code or constant with the package.

part proofs/comparing, proofs/far_sums, proofs/nearest, proofs/range, proofs/worked

// The true result of an operation, which is numerator / denominator * 10^exponent. If nothing has
// to be rounded away, a technician writes it out with zeros as far as 10^written_to. With
// `is_root`, the fraction's square root takes the place of the fraction.
pub spec data Exact {
  numerator: Int,
  denominator: Int,
  exponent: Int,
  written_to: Int,
  is_root: Bool = false,
}

// The figure digits * 10^place, as it's written.
pub spec fn figure(digits: Int, place: Int) -> Exact {
  Exact { numerator: digits, denominator: 1, exponent: place, written_to: place }
}

// A sum has the places of its finer operand.
pub spec fn sum(a: Int, a_place: Int, b: Int, b_place: Int) -> Exact {
  place = min(a_place, b_place)
  figure(a * pow10(a_place - place) + b * pow10(b_place - place), place)
}

// A product has the places of both factors.
pub spec fn product(a: Int, a_place: Int, b: Int, b_place: Int) -> Exact {
  figure(a * b, a_place + b_place)
}

// Long division runs to the dividend's places less the divisor's, and on to the units unless the
// dividend itself stops short of them.
pub spec fn quotient(a: Int, a_place: Int, b: Int, b_place: Int) -> Exact {
  Exact {
    numerator: if b < 0 { -a } else { a },
    denominator: size(b),
    exponent: a_place - b_place,
    written_to: if a_place > 0 { a_place - b_place } else { min(a_place - b_place, 0) },
  }
}

pub spec fn size(n: Int) -> Int {
  if n < 0 { -n } else { n }
}

pub spec fn order(a: Int, b: Int) -> Int {
  if a < b { -1 } else if a > b { 1 } else { 0 }
}

// Unlike a plain square, it keeps negative numbers in order.
pub spec fn signed_square(n: Int) -> Int { n * size(n) }

// Returns -1, 0 or 1 as this value, without its sign, is below, at or above digits * 10^place.
// `pow10` of a negative number is 1, so only the coarser side is scaled.
pub spec fn Exact.against(self, digits: Int, place: Int) -> Int {
  opaque

  claim -1 <= result <= 1

  if @is_root {
    scale = pow10(@exponent - place)
    return order(
      size(@numerator) * scale * scale,
      signed_square(digits * pow10(place - @exponent)) * @denominator,
    )
  }

  order(
    size(@numerator) * pow10(@exponent - place),
    digits * @denominator * pow10(place - @exponent),
  )
}

pub spec fn Exact.has_sign_of(self, digits: Int) -> Bool {
  digits == 0 or (digits < 0) == (@numerator < 0)
}

// Writing the value as digits * 10^place doesn't change it.
pub spec fn Exact.equals(self, digits: Int, place: Int) -> Bool {
  @has_sign_of(digits) and @against(size(digits), place) == 0
}

// Of the multiples of 10^place, this is the nearest, and it's the even one if two are as near.
pub spec fn Exact.rounds_to(self, digits: Int, place: Int) -> Bool {
  lower = @against(10 * size(digits) - 5, place - 1)
  upper = @against(10 * size(digits) + 5, place - 1)
  @has_sign_of(digits)
    and if digits % 2 == 0 { lower >= 0 and upper <= 0 } else { lower > 0 and upper < 0 }
}

// The figure digits * 10^place is this value, rounded once to the precision.
pub spec fn Exact.has_answer(self, digits: Int, place: Int, precision: Int) -> Bool {
  least = pow10(precision - 1)
  is_full = size(digits) >= least

  size(digits) < pow10(precision)
    and if @equals(digits, place) {
      // It only stops short for lack of room, and only runs on for a digit that isn't zero.
      (place <= @written_to or is_full) and (place >= @written_to or digits % 10 != 0)
    } else {
      // Just below 1.00 there's room for another place, so it takes 0.9995 to round up to it.
      is_full
        and @rounds_to(digits, place)
        and (size(digits) > least or @against(100 * least - 5, place - 2) >= 0)
    }
}

// Once it's rounded to the precision, the value's size is 10^place or more.
pub spec fn Exact.reaches(self, place: Int, precision: Int) -> Bool {
  @against(10 * pow10(precision) - 5, place - precision - 1) >= 0
}

pub spec fn Exact.overflows(self, precision: Int) -> Bool { @reaches(1000, precision) }

pub spec fn Exact.underflows(self, precision: Int) -> Bool {
  @numerator != 0 and not @reaches(-999, precision)
}

// The figure's first digit stands for 10^1000 or more.
pub spec fn is_too_large(digits: Int, place: Int) -> Bool {
  max(size(digits), 1) >= pow10(1000 - place)
}

// Its first digit stands for less than 10^-999. A zero has one digit.
pub spec fn is_too_small(digits: Int, place: Int) -> Bool {
  max(size(digits), 1) < pow10(-999 - place)
}

pub spec fn is_in_range(digits: Int, place: Int) -> Bool {
  not is_too_large(digits, place) and not is_too_small(digits, place)
}

// How many digits it has. A zero has one.
pub spec fn length(n: Int) -> Int {
  require n >= 0
  claim result >= 1 and pow10(result - 1) <= max(n, 1) < pow10(result)

  if n < 10 { 1 } else { 1 + length(n / 10) }
}
