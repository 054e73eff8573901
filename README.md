# assay
This package does decimal arithmetic for an assay laboratory, so that your program gets the figures that a technician would get on paper. It keeps trailing zeros, so 2.50 plus 1.20 is 3.70. It rounds each operation once, with a tie going to the even digit, and a flag tells you whether rounding has changed a value. It gives the mean and the spread of replicates in the same way.

Its answers are proved for every input. Its speed is only tested, and so is our definition of a right answer. [The last section](#whats-proved-and-whats-only-tested) has the details.

## Your first assay
Make a program, and add this package to it:

```sh
stet new fineness tool empty
cd fineness
stet add PATH/TO/THIS/FOLDER lab/assay
```

Put this in src/main.stet. It takes the tare off a gross weight, and gives the bead's share of the sample in parts per thousand.

```stet
import lab/assay { Context, Number }

fn main() {
  var context = Context.new(12)  // Each result keeps up to 12 significant digits.

  // These are in grams, as the balance printed them.
  gross = Number.parse("15.2384")
  tare = Number.parse("14.9871")
  bead = Number.parse("0.14712")

  sample = context.subtract(gross, tare)
  Console.print("sample {sample} g, rounded: {context.is_inexact}")

  ratio = context.divide(bead, sample)
  per_thousand = context.multiply(ratio, Number.parse("1000"))
  fineness = context.round(per_thousand, 1)
  Console.print("fineness {fineness}, from {per_thousand}, rounded: {context.is_inexact}")
}
```

Then run it:

```sh
stet run
```

It prints:

```text
sample 0.2513 g, rounded: false
fineness 585.4, from 585.435734182, rounded: true
```

**Each step rounds, so choose a precision with digits to spare.** The ratio is rounded to the precision before the fineness is rounded to one place. With a bead of 0.14740, a precision of 12 gives the right 586.5. A precision of 5 first rounds the ratio to 0.58655, and so gives 586.6.

A mistyped weight or an empty sample makes a call fail, which ends this program with a message such as `division by zero`. To handle that yourself, follow the call with `catch problem { … }`.

demo/main.stet is a longer worksheet, with several assays and their replicates. To run it from this package's folder, use `stet run demo/main.stet`.

## Calls
| Call | What it does |
|-|-|
| `Number.parse(text)` | Reads `2.50`, `-.5` or `1.20e3` exactly. Spaces and separators are malformed. |
| `Number.new(250, -2)` | Makes 2.50 from its `coefficient` and `exponent`, which you can read back. |
| `assay.zero` | Is 0, with no places. **`== assay.zero` misses 0.00,** so [test for a zero](#testing-for-zero) with `compare`. |
| `"{number}"` | Prints it as [described below](#printing), so that it reads back with the same digits and zeros. |
| `number.print_to(edit text)` | Appends the same to a Text, in a time that doesn't depend on how long that is. In a native build, it's the quicker way to print many. |
| `a.compare(b)` | Returns -1, 0 or 1, by value. **`==` compares the zeros too,** so `2.50 != 2.5`. |
| `Context.new(precision)` | Starts a calculation, with 1 to 18 digits. Check a precision from outside with `Precision.of(n)`. You can set `context.precision` later. |
| `context.add(a, b)`, `subtract`, `multiply`, `divide` | Uses every digit of `a` and `b`, and rounds the answer to the precision. |
| `context.round(number, places)` | Gives exactly that many places, by rounding or adding zeros. -1 rounds to tens. |
| `context.parse(text)` | Reads text of any length, and rounds it to the precision. |
| `context.is_inexact`, `context.clear_inexact()` | Reads and lowers the flag. Dropping zeros doesn't raise it. |

A call that fails leaves the flag, the precision and any series alone, and gives a `Problem`:

| Problem | When |
|-|-|
| `malformed` | The text isn't a number. |
| `too_many_digits` | `Number.parse` or `Number.new` is given over 18 digits, the precision has no room for what `round` or `summarize_to_places` would give, or a series' reading wouldn't fit in 27 digits. |
| `overflow` | The rounded result's size is 1e1000 or more. |
| `underflow` | It's less than 1e-999, and isn't zero. |
| `division_by_zero` | The divisor is zero, even in 0 / 0. |
| `too_many_readings` | A series would have over 1,000,000,000 readings. This comes before `too_many_digits`. |
| `too_few_readings` | An empty series is asked for anything but its count or its total, which are 0, or one reading is asked for its standard deviation. |

A zero's exponent stays from -999 to 999. Beyond that, the calls that promise exact places (`Number.parse`, `Number.new`, `round` and `summarize_to_places`) report `overflow` or `underflow`. The others stop at the limit, with no error and no flag.

## A series of readings
A running total that's kept with `add` is rounded at every step. A `Series` takes its readings exactly, so each figure is rounded just once, when you ask for it.

```stet
import lab/assay { Context, Number, Series }

fn main() {
  var series = Series.new()
  for reading in ["585.1", "585.1", "585.24"] { series.add(Number.parse(reading)) }

  var context = Context.new(5)
  Console.print("{context.summarize(series, :standard_deviation)}")  // 0.080829
  Console.print("{context.summarize(series, :mean)}")  // 585.15

  // Giving that mean to `round` would round it twice, to 585.2.
  Console.print("{context.summarize_to_places(series, :mean, 1)}")  // 585.1
}
```

| Call | What it does |
|-|-|
| `Series.new()` | Starts an empty series. |
| `series.add(reading)` | Takes a reading of either sign. |
| `series.join(other)` | Takes all of another series' readings. |
| `series.count` | How many readings it has. |
| `series.lowest()`, `series.highest()` | Gives that reading as it was written. Of equal ones, it's the one with the most places. |
| `context.summarize(series, statistic)` | Gives the `:total`, `:range`, `:mean` or `:standard_deviation`, rounded to the precision. The last is the sample's, which divides by the count less one. |
| `context.summarize_to_places(series, statistic, places)` | Rounds it straight from the true value to that many places, with the zeros and errors of `round`. The errors go by the rounded figure, even if the true value is under 1e-999. |

A series' *place* is the finest last place among its readings, zeros included. Written out to that place, every reading has to fit in 27 digits, and a zero always does. So a series that has 1e24 and 0.01 refuses both 0.001 and 1e25.

## Zeros
As far as the precision allows:
- A sum or a difference has the places of its finer operand: 12 + 0.000 is 12.000.
- A product has the places of both: 2.50 × 1.20 is 3.0000.
- An exact quotient has the dividend's places less the divisor's, or more if it needs them: 2.40 / 2 is 1.20, and 1 / 4 is 0.25. It's written out to the units, so 6 / 0.02 is 300, unless the dividend stops short of them: 6e6 / 0.02 is 3e8.
- An exact figure of a series is written out to the series' place, or further if it needs more digits: 2.5 and 2.500 have the mean 2.500, and 1 and 2 have 1.5.

There's no negative zero, infinity or NaN.

### Testing for zero
**Don't test for an empty sample with `== assay.zero`.** A gross of 2.50 less a tare of 2.50 is 0.00, and `==` tells that from 0, just as it tells 2.50 from 2.5. This finds a zero with any places:

```stet
fn is_zero(number: Number) -> Bool { number.compare(assay.zero) == 0 }
```

## Printing
A number prints as a plain figure. That's a minus sign if it's negative, and then its whole part, which is a single 0 for a size under 1. If it has places, a point and all of them follow. So `-1.50e-20` prints as `-0.0000000000000000000150`. A figure has no spaces or separators, and is never rounded or shortened. The longest has 1,019 characters.

**A number that stops short of the units is the one exception.** It prints with an exponent, since a plain figure wouldn't read back with the same digits: 1250 rounded to hundreds is `1.2e3`, where `1200` would show four. A result that has more whole digits than the precision is such a number too. To write one out to the units, print `context.round(number, 0)`, at a precision that has room for all of its whole digits.

## Speed
**These times and sizes are for native builds.** [Other builds](#wasm-and-javascript) are slower. A Number is two machine words, and the package's tables take about 12 KB. The table's times are for ten million weighings, on one core of a shared Xeon server whose speed varies by about a third.

| Load | Time |
|-|-|
| bench/laboratory.stet parses three readings, works out a fineness, compares it, keeps three totals and prints two figures. Precisions of 18 and 9 take about as long. | 1.3 s |
| The same, with `print_to` in place of interpolation | 0.9 s |
| bench/arithmetic.stet has only the arithmetic: a tare, a ratio, a scaling, a rounding and three totals | 0.3 s |
| bench/replicates.stet adds each reading to a series | 0.35 s, or 0.6 s if their places differ |

The quickest cases are numbers that aren't negative, text of 4 to 12 characters with up to seven places, printed numbers of up to 12 digits, and sums that need no rounding. In a chain of products, put the running result first and the factor second.

Time your own program with `stet release`. A plain `stet build` leaves out an added package's vector code, so there the load with `print_to` takes about a tenth longer.

A standard deviation takes about 10 µs, however many readings it has, and the other figures take less.

### Wasm and JavaScript
**For heavy work that can't be native, choose Wasm.** JavaScript suits a worksheet or a report, but its arithmetic takes over 50 times as long as a native build's. These times are from the same kind of server, on node 22.

| Ten million | `--wasm` | `--js` |
|-|-|-|
| Weighings through the arithmetic of bench/arithmetic.stet | 1.3 s | 20 to 30 s |
| Readings added to a series by bench/replicates.stet | 0.8 s, or 1.2 s if their places differ | 6 s, or 23 s if their places differ |

To time Wasm, use `stet run --wasm --release`. Without `--release` it's a development build, which is about five times slower.

## What's proved, and what's only tested
A test tries some inputs, but a proof covers all of them. The package's rules are written beside its code as *claims*, and Stet's prover checks that no input can break one. To check them again yourself, run `stet prove deps` in your program's folder.

### Proved of numbers
- **Each answer is rounded once.** `add`, `subtract`, `multiply`, `divide` and `context.parse` give the true value rounded to the precision, with a tie going to the even digit, and with [the zeros that are described above](#zeros). No figure that fits the precision is nearer. This is about one call, so a chain of calls can still round several times.
- **`round` gives the nearest figure** that has exactly the places you asked for, and the even one in a tie. That figure fits the precision too.
- **The flag tells you of every change.** It starts down, and goes up exactly when an answer differs from the true value. Only `clear_inexact` lowers it, and a call that fails doesn't change it. No call changes your precision.
- **`compare` goes by value,** for any two numbers.
- **Reading loses nothing.** `Number.parse` and `Number.new` keep exactly the digits and places that you give them. Both `Number.parse` and `context.parse` report `malformed` for all text that isn't a number, and for no other.
- **Printing loses nothing.** Interpolation and `print_to` write the same text, and `Number.parse` reads it back with the same digits and trailing zeros. Unless the number stops short of the units, that text is a plain figure with all of its places.
- **A call fails only when it has to.** That's exactly when its answer is out of range or has too many digits, its divisor is zero or its text is malformed, and it names that problem. Every Number is in range.
- **Dividing undoes multiplying.** If a product kept all of its digits and zeros, dividing it by one factor at the same precision gives the other, with the same zeros: 3.0000 / 1.20 is 2.50. A flag that's down isn't enough, since dropping zeros doesn't raise it. The proof leaves out a factor such as 3e2 that comes back written out as 300.
- **Nothing crashes or hangs.** Arithmetic, comparing, reading, printing and `Number.new` always finish, and never panic.
- **Arithmetic allocates no memory** in a native build, and nor do rounding and comparing. The compiler checks that for this package, and doesn't check it again in your program.

### Proved of a series
- **No reading is lost.** `add` and `join` take all that you give them, unless that would make too many readings or too many digits. Then they name that problem, and change nothing. They have no Context, so they can't touch a flag.
- **The count, the lowest and the highest are those of your readings.** Among equal readings, you get the one with the most places.
- **Each figure is rounded once.** The total, range, mean and standard deviation are the true values rounded to the precision or to the places you asked for, with a tie going to the even digit, and with the zeros that are described above.
- **The flag and the errors work as they do for numbers.** The flag goes up exactly when the figure differs from the true value. A call fails exactly when there are too few readings, or the rounded figure is out of range or has too many digits. It names that problem, and changes nothing.
- **Order doesn't matter.** Reordering, splitting or joining the same readings changes no figure, zero or flag.
- **Nothing crashes, hangs or grows.** Every call finishes, and never panics. In a native build none allocates, so more readings take no more memory. Allocation is checked as it is for arithmetic.

### What the proofs don't cover
- **A precision outside 1 to 18 panics,** whether you give it to `Context.new` or set it later. If it's a literal, it doesn't compile. Check one that comes from outside with `Precision.of(n)`, which returns none for it.
- **Our definitions could be wrong.** The proofs show that the code agrees with our own definitions of a right answer, of a written number and of a series' true figures, which are in definitions/. That those mean what a technician would is only tested. As a check on them, proved.stet shows that only one figure counts as the right answer. It also shows that no other figure is nearer, though that proof leaves out standard deviations.
- **An exponent of over 16 digits may be read as a smaller one.** In text, one beyond ±2^56 is taken as that limit. No text has enough digits for that to change an answer, but this isn't proved.
- **The proofs trust Stet's compiler and standard library,** and don't cover running out of memory while printing.

When you add the package, Stet says that it has unproved guards that could panic. Those are checks that the build still makes as it runs, and the proofs above show that they can't fail.

### Only tested
- **The answers match longhand.** Each operation's result, zeros, flag and errors are compared with a slow version that uses big integers (test_support/longhand.tests), on inputs that favor ties, carries and the edges of the range. So are a series' figures, for which that version keeps every reading.
- **They match Python too.** The four operations, `round`, `compare` and `context.parse` agree with its decimal module on 420,000 cases, allowing for the choices above. A series agrees with its fractions and decimal modules on 60,000 cases, with counts of up to a billion. The plain figures match its fixed-point format, character for character.
- **Reading and printing match plain versions** at every length and position of the point, and on short texts of signs, points, digits and e's.
- **Readings that fit in one series are never refused along the way,** however they're shuffled and split.
- **A program that says `must not panic` can make every call** (test/importer.sh).
- **A native build is fast enough.** bench/arithmetic.stet has ten seconds for ten million weighings, and bench/replicates.stet has the same for thirty million readings. The first of those and bench/laboratory.stet give the figures that Python's decimal module gave.
- **A long report stays quick to write.** Native, Wasm and JavaScript builds append the same characters, for numbers of either sign, every length and each exponent near the units. They take about as long to append to a text of 40 MB as to an empty one (test/long_report.py).
- **Your first assay runs as it's shown here** (test/readme.py).
