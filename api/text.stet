// Reading and printing numbers.

part of assay

// Reads text such as "2.50", "-.5" or "1.20e3", and keeps every digit after the leading zeros. It
// never rounds. Spaces and separators are malformed.
pub inline fn Number.parse(text: Str) -> Number fails Problem {
  claim never panics
  claim terminates
  claim if notation.read(text) is some(written) {
    (if succeeds { result.is_exactly(written) })
      and if fails problem { problem == holding_problem(written) }
  } else {
    fails :malformed
  }

  (coefficient, exponent) = read_by_words(text) else return parse_in_general(text)
  proof clear_of_edges(coefficient, exponent)
  Number { coefficient, exponent }
}

fn parse_in_general(text: Str) -> Number fails Problem {
  claim never panics
  claim if notation.read(text) is some(written) {
    (if succeeds { result.is_exactly(written) })
      and if fails problem { problem == holding_problem(written) }
  } else {
    fails :malformed
  }

  working = scan(text)
  proof if notation.read(text) is some(written) {
    paper.worked_is_whole_or_long(
      written.numerator, written.exponent, working.digits, working.exponent,
    )
  }

  Number.new(Int.of(working.digits) else fail :too_many_digits, working.exponent)
}

// Reads the same forms as `Number.parse`, with any number of digits, and rounds to the precision.
pub fn Context.parse(edit self, text: Str) -> Number fails Problem {
  claim never panics
  claim terminates
  claim if notation.read(text) is some(exact) {
    (if succeeds { @has_answered(exact, result, old self) })
      and if fails problem { @has_refused(exact, problem, old self) }
  } else {
    (fails :malformed) and self == old self
  }

  working = scan(text)
  proof if notation.read(text) is some(exact) {
    paper.worked_rounds_alike(exact, working.digits, working.exponent, @precision)
  }

  @round_once(working)
}

// Reads text of any length as far as rounding needs. It tries the quick ways first.
fn scan(text: Str) -> Working fails Problem {
  claim never panics
  claim if notation.read(text) is some(exact) {
    succeeds and exact.is_worked_to(result.digits, result.exponent, 18)
  } else {
    fails :malformed
  }

  claim if succeeds { result.is_bounded() }

  is_negative = text.starts_with("-")
  unsigned = text.bytes[Int(is_negative or text.starts_with("+"))..]
  (digits, exponent) =
    read_by_words(unsigned) else read_by_bytes(unsigned) else return scan_in_general(text)
  Working { digits: if is_negative { -digits } else { digits }, exponent }
}

// Also handles an exponent, over 18 digits and malformed text.
fn scan_in_general(text: Str) -> Working fails Problem {
  claim never panics
  claim if notation.read(text) is some(exact) {
    succeeds and exact.is_worked_to(result.digits, result.exponent, 18)
  } else {
    fails :malformed
  }

  claim if succeeds { result.is_bounded() }

  written = split(text) else fail :malformed
  spec scale = written.scale()

  var working = Working { digits: 0, exponent: written.scale() }
  for run, digits in [written.whole, written.fraction] {
    for at, byte in digits.bytes {
      spec seen = runs_before(written, run) + digits.bytes[..at]

      // The working stands for all the digits so far.
      invariant has_read(working, seen, scale)

      proof reads_on(working, seen, scale, byte)
      working = working.followed_by(byte - '0')
    }
  }

  working.negated_if(written.is_negative)
}

// std doesn't say which texts it splits, so this claims that they're just those of our notation.
inline fn split(text: Str) -> decimal.Written? {
  claim if result is some(written) {
    magnitude = value_of_digits(written.whole.bytes + written.fraction.bytes, 10)
    notation.are_digits(written.whole)
      and notation.are_digits(written.fraction)
      and notation.read(text)
        == some(figure(if written.is_negative { -magnitude } else { magnitude }, written.scale()))
  } else {
    notation.read(text) is none
  }

  decimal.split(text)
}

Number is Shown {
  // Prints the number so that `parse` reads back the same digits and trailing zeros. It's in plain
  // figures, however long, unless it stops short of the units. Then it gets an exponent, as in
  // 1.2e3, since 1200 would have four digits.
  fn text(self) -> Text {
    claim result == notation.write(@coefficient, @exponent)
    claim never panics
    claim terminates

    short = short_printing.print(@coefficient, @exponent) else return @text_in_general()
    var printed: Text = short.characters.as_str()
    printed.truncate(short.size)
    printed
  }
}

fn Number.text_in_general(self) -> Text {
  claim result == notation.write(@coefficient, @exponent)

  var printed = ""
  @print_in_general(edit printed)
  printed
}

// Appends what "{number}" gives, without making a Text of its own.
pub inline fn Number.print_to(self, edit out: Text) {
  claim out == old out + notation.write(@coefficient, @exponent)
  claim never panics
  claim terminates

  short = short_printing.print(@coefficient, @exponent) else return @print_in_general(edit out)
  short.add_to(edit out)
}

fn Number.print_in_general(self, edit out: Text) {
  claim out == old out + notation.write(@coefficient, @exponent)

  if @coefficient < 0 { out.push('-') }
  magnitude = @coefficient.abs()
  if short_printing.print(magnitude, @exponent) is some(short) { return short.add_to(edit out) }

  if @exponent > 0 {
    later_digits = count_digits(magnitude) - 1
    proof paper.length_is(magnitude, later_digits + 1)
    add_with_point(edit out, magnitude, later_digits)
    out.push('e')
    out.add_int(@exponent + later_digits)
  } else {
    add_with_point(edit out, magnitude, -@exponent)
  }
}

fn add_with_point(edit out: Text, magnitude: Int, places: Int) {
  proved require 0 <= magnitude < pow10(18), places >= 0
  claim out == old out + notation.with_point(magnitude, places)

  if places == 0 { return out.add_int(magnitude) }

  unit = power_of_ten(min(places, max_precision))
  proof notation.point_divides(magnitude, places, magnitude / unit, magnitude % unit)
  out.add_int(magnitude / unit)
  out.push('.')
  out.add_padded(magnitude % unit, places)
}
