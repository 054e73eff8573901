// The plain version that the package is tested against. It works each sum out in full, with
// integers of any size, and shares no code or constant with the package.
import big { Integer }

// A figure on paper, which is digits * 10^exponent, with no limit on either.
pub data Figure { digits: Integer, exponent: Int }

pub fn figure(digits: Int, exponent: Int) -> Figure {
  Figure { digits: Integer.from_int(digits), exponent }
}

fn ten_to(n: Int) -> Integer { Integer.from_int(10).pow(n) }

// The digits when the figure is written out with zeros down to a finer place.
fn Figure.down_to(self, exponent: Int) -> Integer { @digits.mul(ten_to(@exponent - exponent)) }

pub fn compare(a: Figure, b: Figure) -> Int {
  exponent = min(a.exponent, b.exponent)
  a.down_to(exponent).compare(b.down_to(exponent))
}

pub type Answer =
  | exact(Figure)
  | inexact(Figure)
  | overflow
  | underflow
  | division_by_zero
  | too_many_digits

pub fn length(digits: Integer) -> Int { digits.abs().decimal().size }

// Rounds numerator / denominator to a whole number, which stands at the given exponent.
fn to_whole(numerator: Integer, denominator: Integer, exponent: Int) -> Answer {
  digits = numerator.div_rounded(denominator, :half_even) else panic("the denominator isn't 0")
  rounded = Figure { digits, exponent }
  if digits.mul(denominator) == numerator { :exact(rounded) } else { :inexact(rounded) }
}

// Drops as few digits as it can. Each try starts again from the full figure.
pub fn to_precision(full: Figure, precision: Int) -> Answer {
  var dropped = max(length(full.digits) - precision, 0)
  loop {
    answer = to_whole(full.digits, ten_to(dropped), full.exponent + dropped)
    if answer is :exact(kept) | :inexact(kept) and length(kept.digits) <= precision {
      return in_range(answer)
    }

    dropped += 1
  }
}

fn in_range(answer: Answer) -> Answer {
  :exact(kept) | :inexact(kept) = answer else return answer
  if kept.digits.is_zero() {
    zero = figure(0, kept.exponent.clamp(-999, 999))
    return if answer is :exact(_) { :exact(zero) } else { :inexact(zero) }
  }

  first_place = kept.exponent + length(kept.digits) - 1
  if first_place > 999 { :overflow } else if first_place < -999 { :underflow } else { answer }
}

pub fn add(a: Figure, b: Figure, precision: Int) -> Answer {
  exponent = min(a.exponent, b.exponent)
  to_precision(Figure { digits: a.down_to(exponent).add(b.down_to(exponent)), exponent }, precision)
}

pub fn subtract(a: Figure, b: Figure, precision: Int) -> Answer {
  add(a, Figure { ..b, digits: b.digits.neg() }, precision)
}

pub fn multiply(a: Figure, b: Figure, precision: Int) -> Answer {
  product = Figure { digits: a.digits.mul(b.digits), exponent: a.exponent + b.exponent }
  to_precision(product, precision)
}

// Long division, which brings down zeros until nothing is left over or it has digits to spare.
pub fn divide(a: Figure, b: Figure, precision: Int) -> Answer {
  if b.digits.is_zero() { return :division_by_zero }

  var exponent = a.exponent - b.exponent
  if exponent > 0 and a.exponent <= 0 { exponent = 0 }

  loop {
    dividend = a.down_to(exponent + b.exponent)
    division = dividend.div_rem_truncated(b.digits) else panic("the divisor isn't 0")
    if division.remainder.is_zero() {
      return to_precision(Figure { digits: division.quotient, exponent }, precision)
    }

    // A 1 on the end stands for whatever is left over.
    if length(division.quotient) > precision {
      digits = division.quotient.mul_int(10).add_int(division.quotient.sign())
      return to_precision(Figure { digits, exponent: exponent - 1 }, precision)
    }

    exponent -= 1
  }
}

pub fn round(full: Figure, places: Int, precision: Int) -> Answer {
  if -places > 999 { return :overflow }

  finest = min(full.exponent, -places)
  answer = to_whole(full.down_to(finest), ten_to(-places - finest), -places)
  if answer is :exact(kept) | :inexact(kept) {
    if kept.digits.is_zero() and -places < -999 { return :underflow }
    if length(kept.digits) > precision { return :too_many_digits }
  }

  in_range(answer)
}

// Reads a number, and any exponent after it, which has to be a small one.
pub fn read(text: Str) -> Figure? {
  lowered = text.lower_ascii()
  (before, after) = lowered.cut('e')
  full = try read_without_exponent(before)
  shift = after else return full
  Figure { ..full, exponent: full.exponent + (try shift.to_int()) }
}

// Reads a sign, digits and a point, one character at a time.
fn read_without_exponent(text: Str) -> Figure? {
  unsigned = text.strip_prefix("-") else text.strip_prefix("+") else text
  (whole, after_point) = unsigned.cut('.')
  fraction = after_point else ""
  if whole.size + fraction.size == 0 { return none }

  var digits = Integer.from_int(0)
  for c in "{whole}{fraction}".chars {
    if c is not '0'..='9' { return none }
    digits = digits.mul_int(10).add_int(Int(c) - Int('0'))
  }

  Figure {
    digits: if text.starts_with("-") { digits.neg() } else { digits },
    exponent: -fraction.size,
  }
}

// Writes a figure by cutting up the text of its digits.
pub fn write(full: Figure) -> Text {
  digits = full.digits.abs().decimal()
  sign = if full.digits.sign() < 0 { "-" } else { "" }
  first_place = full.exponent + digits.size - 1

  if full.exponent > 0 {
    "{sign}{with_point(digits, 1)}e{first_place}"
  } else if first_place < 0 {
    "{sign}0.{"0".repeat(-first_place - 1)}{digits}"
  } else {
    "{sign}{with_point(digits, first_place + 1)}"
  }
}

fn with_point(digits: Str, whole_size: Size) -> Text {
  if whole_size == digits.size { digits } else { "{digits[..whole_size]}.{digits[whole_size..]}" }
}

fn finest_place(readings: [Figure]) -> Int { readings.map(it => it.exponent).min() else 0 }

pub fn fit_one_series(readings: [Figure]) -> Bool {
  place = finest_place(readings)
  readings.all(reading => length(reading.down_to(place)) <= 27)
}

// The lowest reading if `side` is -1, and the highest if it's 1.
pub fn extreme(readings: [Figure], side: Int) -> Figure? {
  outermost = readings.filter(reading => readings.all(other => compare(other, reading) != side))
  outermost.min_by(reading => reading.exponent)
}

// A figure of a series before it's rounded, which is top / bottom, or its square root, times
// 10^place.
pub data Unrounded { top: Integer, bottom: Integer, place: Int, is_root: Bool = false }

pub fn total(readings: [Figure]) -> Unrounded {
  place = finest_place(readings)
  var top = Integer.from_int(0)
  for reading in readings { top = top.add(reading.down_to(place)) }
  Unrounded { top, bottom: Integer.from_int(1), place }
}

pub fn range(readings: [Figure]) -> Unrounded? {
  place = finest_place(readings)
  top = (try extreme(readings, 1)).down_to(place).sub((try extreme(readings, -1)).down_to(place))
  Unrounded { top, bottom: Integer.from_int(1), place }
}

pub fn mean(readings: [Figure]) -> Unrounded? {
  if readings.is_empty() { return none }
  Unrounded { ..total(readings), bottom: Integer.from_int(readings.size) }
}

// Squares each reading's distance from the mean, as a textbook does. Each distance is multiplied by
// the count, to keep it whole.
pub fn standard_deviation(readings: [Figure]) -> Unrounded? {
  count = readings.size
  if count < 2 { return none }

  sum = total(readings)
  var top = Integer.from_int(0)
  for reading in readings {
    top = top.add(reading.down_to(sum.place).mul_int(count).sub(sum.top).pow(2))
  }

  bottom = Integer.from_int(count * count * (count - 1))
  Unrounded { top, bottom, place: sum.place, is_root: true }
}

// Writes it out to 60 more places, and then rubs out those that it didn't need. A 1 on the end
// stands for whatever is left over.
pub fn Unrounded.in_full(self) -> Figure {
  power = if @is_root { 2 } else { 1 }
  scaled = @top.mul(ten_to(60 * power))
  var digits = whole_part(scaled, @bottom), exponent = @place - 60
  if @is_root { digits = by_newton(digits) }
  if digits.pow(power).mul(@bottom) != scaled {
    return Figure { digits: digits.mul_int(10).add_int(@top.sign()), exponent: exponent - 1 }
  }

  while exponent < @place and digits.decimal().ends_with("0") {
    digits = whole_part(digits, ten_to(1))
    exponent += 1
  }

  Figure { digits, exponent }
}

fn whole_part(top: Integer, bottom: Integer) -> Integer {
  (top.div_rem_truncated(bottom) else panic("the bottom isn't 0")).quotient
}

// The whole part of a square root.
fn by_newton(square: Integer) -> Integer {
  var root = ten_to(length(square) / 2 + 1)
  while root.pow(2).compare(square) > 0 { root = root.add(whole_part(square, root)).shr(1) }

  root
}
