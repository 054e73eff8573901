// Reading and printing numbers.

part of assay

// A number that starts further right than this is printed with an exponent.
const max_plain_places = 18

// Reads text such as "2.50", "-.5" or "1.20e3", and keeps every digit after the leading zeros. It
// never rounds. Spaces and separators are malformed.
pub fn Number.parse(text: Str) -> Number fails Problem {
  written = decimal.split(text) else fail :malformed

  var magnitude = 0
  for digits in [written.whole, written.fraction] {
    for byte in digits.bytes {
      if magnitude >= power_of_ten(max_precision - 1) { fail :too_many_digits }
      magnitude = magnitude * 10 + (Int(byte) - '0')
    }
  }

  Number.new(if written.is_negative { -magnitude } else { magnitude }, written.scale())
}

Number is Shown {
  // Prints the number so that `parse` reads back the same digits and trailing zeros. One that's
  // rounded to tens or coarser gets an exponent, as in 1.2e3, since 1200 would have four digits.
  fn text(self) -> Text {
    digits = "{@coefficient.abs()}"
    sign = if @coefficient < 0 { "-" } else { "" }
    first_place = @exponent + digits.size - 1

    if @exponent > 0 or first_place < -max_plain_places {
      "{sign}{with_point(digits, 1)}e{first_place}"
    } else if first_place < 0 {
      "{sign}0.{"0".repeat(-first_place - 1)}{digits}"
    } else {
      "{sign}{with_point(digits, first_place + 1)}"
    }
  }
}

fn with_point(digits: Str, whole_size: Size) -> Text {
  if whole_size == digits.size { digits } else { "{digits[..whole_size]}.{digits[whole_size..]}" }
}
