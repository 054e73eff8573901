// The plain version that the package is tested against. It works each sum out in full, with
// integers of any size, and shares no code or constant with the package.
import big { Integer }

// A figure on paper, which is digits * 10^exponent, with no limit on either.
pub data Figure { digits: Integer, exponent: Int }

pub fn figure(digits: Int, exponent: Int) -> Figure {
  Figure { digits: Integer.from_int(digits), exponent }
}

fn ten_to(n: Int) -> Integer { Integer.from_int(10).pow(n) }

// The digits when the figure is written out with zeros down to a finer place.
fn Figure.down_to(self, exponent: Int) -> Integer { @digits.mul(ten_to(@exponent - exponent)) }

pub fn compare(a: Figure, b: Figure) -> Int {
  exponent = min(a.exponent, b.exponent)
  a.down_to(exponent).compare(b.down_to(exponent))
}
