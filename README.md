# assay
Decimal floating-point arithmetic for laboratory weighings. It gets the figures that a technician would get on paper: trailing zeros are kept, each operation is rounded once with ties going to the even digit, and a flag says whether rounding has changed a value. A series gives the mean and spread of replicates in the same way.

Add it to your project with `stet add PATH/TO/THIS/FOLDER lab/assay`.

```stet
import lab/assay { Context, Number }

fn main() {
  var context = Context.new(9)  // Results have at most nine significant digits.

  total = context.add(Number.parse("2.50"), Number.parse("1.20"))
  Console.print("{total} {context.is_inexact}")  // 3.70 false

  share = context.divide(total, Number.parse("3"))
  Console.print("{share} {context.round(share, 2)} {context.is_inexact}")  // 1.23333333 1.23 true
  context.clear_inexact()

  _ = context.divide(total, assay.zero) catch problem {
    Console.print("{problem}")  // division by zero
    return
  }
}
```

demo/main.stet is a small worksheet to start from. Build and run it with `stet build demo/main.stet -o tmp/demo && tmp/demo`.

## Calls
| Call | What it does |
|-|-|
| `Number.parse(text)` | Reads `2.50`, `-.5` or `1.20e3` exactly. Spaces and separators are malformed. |
| `Number.new(250, -2)` | Makes 2.50 from its `coefficient` and `exponent`, which you can read back. |
| `assay.zero` | Is 0, with no places. **`== assay.zero` misses 0.00,** so [test for a zero](#testing-for-zero) with `compare`. |
| `"{number}"` | Prints it as [described below](#printing), so that it reads back with the same digits and zeros. |
| `number.print_to(edit text)` | Appends the same to a Text, in a time that doesn't depend on how long that is. In a native build, it's the quicker way to print many. |
| `a.compare(b)` | Returns -1, 0 or 1, by value. **`==` compares the zeros too,** so `2.50 != 2.5`. |
| `Context.new(precision)` | Starts a calculation, with 1 to 18 digits. Check a precision from outside with `Precision.of(n)`. You can set `context.precision` later. |
| `context.add(a, b)`, `subtract`, `multiply`, `divide` | Uses every digit of `a` and `b`, and rounds the answer to the precision. |
| `context.round(number, places)` | Gives exactly that many places, by rounding or adding zeros. -1 rounds to tens. |
| `context.parse(text)` | Reads text of any length, and rounds it to the precision. |
| `context.is_inexact`, `context.clear_inexact()` | Reads and lowers the flag. Dropping zeros doesn't raise it. |

A call that fails leaves the flag, the precision and any series alone, and gives a `Problem`:

| Problem | When |
|-|-|
| `malformed` | The text isn't a number. |
| `too_many_digits` | `Number.parse` or `Number.new` is given over 18 digits, the precision has no room for what `round` or `summarize_to_places` would give, or a series' reading wouldn't fit in 27 digits. |
| `overflow` | The rounded result's size is 1e1000 or more. |
| `underflow` | It's less than 1e-999, and isn't zero. |
| `division_by_zero` | The divisor is zero, even in 0 / 0. |
| `too_many_readings` | A series would have over 1,000,000,000 readings. This comes before `too_many_digits`. |
| `too_few_readings` | An empty series is asked for anything but its count or its total, which are 0, or one reading is asked for its standard deviation. |

A zero's exponent stays from -999 to 999. Beyond that, the calls that promise exact places (`Number.parse`, `Number.new`, `round` and `summarize_to_places`) report `overflow` or `underflow`. The others stop at the limit, with no error and no flag.

## A series of readings
A running total that's kept with `add` is rounded at every step. A `Series` takes its readings exactly, so each figure is rounded just once, when you ask for it.

```stet
import lab/assay { Context, Number, Series }

fn main() {
  var series = Series.new()
  for reading in ["585.1", "585.1", "585.24"] { series.add(Number.parse(reading)) }

  var context = Context.new(5)
  Console.print("{context.summarize(series, :standard_deviation)}")  // 0.080829
  Console.print("{context.summarize(series, :mean)}")  // 585.15

  // Giving that mean to `round` would round it twice, to 585.2.
  Console.print("{context.summarize_to_places(series, :mean, 1)}")  // 585.1
}
```

| Call | What it does |
|-|-|
| `Series.new()` | Starts an empty series. |
| `series.add(reading)` | Takes a reading of either sign. |
| `series.join(other)` | Takes all of another series' readings. |
| `series.count` | How many readings it has. |
| `series.lowest()`, `series.highest()` | Gives that reading as it was written. Of equal ones, it's the one with the most places. |
| `context.summarize(series, statistic)` | Gives the `:total`, `:range`, `:mean` or `:standard_deviation`, rounded to the precision. The last is the sample's, which divides by the count less one. |
| `context.summarize_to_places(series, statistic, places)` | Rounds it straight from the true value to that many places, with the zeros and errors of `round`. The errors go by the rounded figure, even if the true value is under 1e-999. |

A series' *place* is the finest last place among its readings, zeros included. Written out to that place, every reading has to fit in 27 digits, and a zero always does. So a series that has 1e24 and 0.01 refuses both 0.001 and 1e25.

## Zeros
As far as the precision allows:
- A sum or a difference has the places of its finer operand: 12 + 0.000 is 12.000.
- A product has the places of both: 2.50 × 1.20 is 3.0000.
- An exact quotient has the dividend's places less the divisor's, or more if it needs them: 2.40 / 2 is 1.20, and 1 / 4 is 0.25. It's written out to the units, so 6 / 0.02 is 300, unless the dividend stops short of them: 6e6 / 0.02 is 3e8.
- An exact figure of a series is written out to the series' place, or further if it needs more digits: 2.5 and 2.500 have the mean 2.500, and 1 and 2 have 1.5.

There's no negative zero, infinity or NaN.

### Testing for zero
**Don't test for an empty sample with `== assay.zero`.** A gross of 2.50 less a tare of 2.50 is 0.00, and `==` tells that from 0, just as it tells 2.50 from 2.5. This finds a zero with any places:

```stet
fn is_zero(number: Number) -> Bool { number.compare(assay.zero) == 0 }
```

## Printing
A number prints as a plain figure. That's a minus sign if it's negative, and then its whole part, which is a single 0 for a size under 1. If it has places, a point and all of them follow. So `-1.50e-20` prints as `-0.0000000000000000000150`. A figure has no spaces or separators, and is never rounded or shortened. The longest has 1,019 characters.

**A number that stops short of the units is the one exception.** It prints with an exponent, since a plain figure wouldn't read back with the same digits: 1250 rounded to hundreds is `1.2e3`, where `1200` would show four. A result that has more whole digits than the precision is such a number too. To write one out to the units, print `context.round(number, 0)`, at a precision that has room for all of its whole digits.

## Speed
**These times and sizes are for native builds.** [Other builds](#wasm-and-javascript) are slower. A Number is two machine words, and the package's tables take about 12 KB. The table's times are for ten million weighings, on one core of a shared Xeon server whose speed varies by about a third.

| Load | Time |
|-|-|
| bench/laboratory.stet parses three readings, works out a fineness, compares it, keeps three totals and prints two figures. Precisions of 18 and 9 take about as long. | 1.3 s |
| The same, with `print_to` in place of interpolation | 0.9 s |
| bench/arithmetic.stet has only the arithmetic: a tare, a ratio, a scaling, a rounding and three totals | 0.3 s |
| bench/replicates.stet adds each reading to a series | 0.35 s, or 0.6 s if their places differ |

The quickest cases are numbers that aren't negative, text of 4 to 12 characters with up to seven places, printed numbers of up to 12 digits, and sums that need no rounding. In a chain of products, put the running result first and the factor second.

Time your own program with `stet release`. A plain `stet build` leaves out an added package's vector code, so there the load with `print_to` takes about a tenth longer.

A standard deviation takes about 10 µs, however many readings it has, and the other figures take less.

### Wasm and JavaScript
**For heavy work that can't be native, choose Wasm.** JavaScript suits a worksheet or a report, but its arithmetic takes over 50 times as long as a native build's. These times are from the same kind of server, on node 22.

| Ten million | `--wasm` | `--js` |
|-|-|-|
| Weighings through the arithmetic of bench/arithmetic.stet | 1.3 s | 20 to 30 s |
| Readings added to a series by bench/replicates.stet | 0.8 s, or 1.2 s if their places differ | 6 s, or 23 s if their places differ |

To time Wasm, use `stet run --wasm --release`. Without `--release` it's a development build, which is about five times slower.

## What's proved, and what's tested
Proved, for every input:
- **Answers.** `add`, `subtract`, `multiply`, `divide` and `context.parse` give the true value rounded once to the precision, with a tie going to the even digit, and with the zeros that are described above. No figure that fits the precision is nearer.
- **Dividing back.** If a product kept all of its digits and zeros, dividing it by one factor at the same precision gives the other, with the same zeros: 3.0000 / 1.20 is 2.50. A flag that's down isn't enough, since dropping zeros doesn't raise it. The proof leaves out a factor such as 3e2 that comes back written out as 300.
- **`round`** gives the nearest figure that has exactly the places asked for, and the even one in a tie. It fits the precision too.
- **The flag** starts down, and goes up exactly when an answer differs from the true value. Only `clear_inexact` lowers it, and a call that fails doesn't change it. No call changes your precision.
- **`compare`** orders any two numbers by their true values.
- **Reading.** `Number.parse` and `Number.new` keep exactly the digits and places that they're given. Both parses report `malformed` for all text that isn't a number, and for no other.
- **Printing.** Interpolation and `print_to` write the same text, and `Number.parse` reads it back with the same digits and trailing zeros, so nothing is rounded. Unless the number stops short of the units, that text is a plain figure with all of its places.
- **Errors.** A call fails exactly when its answer is out of range, has too many digits, or has a zero divisor or malformed text, and it names that problem. Every Number is in range.
- **No crashes.** Arithmetic, comparing, reading, printing and `Number.new` always finish, and never panic.
- In a native build, adding, subtracting, multiplying, dividing, rounding and comparing never allocate. The compiler checks that for this package, and doesn't check it again in your program.

Proved of a series, for every list of readings:
- **Taking readings.** `add` and `join` take all that they're given, unless that would make too many readings or too many digits. Then they name that problem, and change nothing. They have no Context, so they can't touch a flag.
- **The count, the lowest and the highest** are those of the readings, with the most places among equal ones.
- **Figures.** The total, range, mean and standard deviation are the true values rounded once, to the precision or to the places asked for, with ties going to the even digit and with the zeros that are described above.
- **The flag and errors.** The flag goes up exactly when the figure differs from the true value. A call fails exactly when there are too few readings, or the rounded figure is out of range or has too many digits. It names that problem, and changes nothing.
- **Order.** Reordering, splitting or joining the same readings changes no figure, zero or flag.
- **No crashes or allocation.** Every call finishes, and never panics. In a native build none allocates, so more readings take no more memory. Allocation is checked as it is for arithmetic.

Where the proofs stop:
- They rest on our own definitions of a right answer, of a written number and of a series' true figures, which are in definitions/. That these mean what a technician would is only tested. As a check, proved.stet shows that only one figure counts as the right answer. It also shows that no other figure is nearer, though that proof leaves out standard deviations.
- In text, an exponent beyond ±2^56 is read as that limit. No text has enough digits for that to change an answer, but this isn't proved.
- They trust the compiler and std, and don't cover running out of memory while printing.
- A precision outside 1 to 18 panics, whether you give it to `Context.new` or set it later. If it's a literal, it doesn't compile. `Precision.of(n)` returns none for it instead.
- The build keeps some run-time guards that the proofs show can't fail, and Stet lists those as unproved in a program that imports the package. `stet prove deps` proves the claims there.

Only tested:
- Each operation's result, zeros, flag and errors match a slow longhand version that uses big integers (test_support/longhand.tests), on inputs that favor ties, carries and the edges of the range. The five arithmetic operations, `compare` and `context.parse` also match Python's decimal module on 420,000 cases, allowing for the choices above. Their plain figures match its fixed-point format, character for character.
- Reading and printing match plain versions at every length and position of the point, and on short texts of signs, points, digits and e's.
- A series' figures, zeros, flag and errors match the longhand version, which keeps every reading. They also match Python's fractions and decimal modules on 60,000 cases, with counts of up to a billion.
- Readings that fit in one series are never refused along the way, however they're shuffled and split.
- A program that says `must not panic` can make every call (test/importer.sh).
- Speed in a native build. bench/laboratory.stet and bench/arithmetic.stet give the figures that Python's decimal module gave, and the second does so within ten seconds. bench/replicates.stet has the same ten seconds for thirty million readings.
- Long reports. Native, Wasm and JavaScript builds append the same characters, for numbers of either sign, every length and each exponent near the units. They take about as long to append to a text of 40 MB as to an empty one (test/long_report.py).
