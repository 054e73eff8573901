# assay
Decimal floating-point arithmetic for laboratory weighings. It gets the figures that a technician would get on paper: trailing zeros are kept, each operation is rounded once with ties going to the even digit, and a flag says whether rounding has changed a value.

Add it to your project with `stet add PATH/TO/THIS/FOLDER lab/assay`.

```stet
import lab/assay { Context, Number }

fn main() {
  var context = Context.new(9)  // Results have at most nine significant digits.

  total = context.add(Number.parse("2.50"), Number.parse("1.20"))
  Console.print("{total} {context.is_inexact}")  // 3.70 false

  share = context.divide(total, Number.parse("3"))
  Console.print("{share} {context.round(share, 2)} {context.is_inexact}")  // 1.23333333 1.23 true
  context.clear_inexact()

  _ = context.divide(total, assay.zero) catch problem {
    Console.print("{problem}")  // division by zero
    return
  }
}
```

demo/main.stet is a small worksheet to start from. Build and run it with `stet build demo/main.stet -o tmp/demo && tmp/demo`.

## Calls
| Call | What it does |
|-|-|
| `Number.parse(text)` | Reads `2.50`, `-.5` or `1.20e3` exactly. Spaces and separators are malformed. |
| `Number.new(250, -2)` | Makes 2.50 from its `coefficient` and `exponent`, which you can read back. |
| `"{number}"` | Prints it, so that it reads back with the same digits and zeros. |
| `number.print_to(edit text)` | Appends the same to a Text. It's the quicker way to print many. |
| `a.compare(b)` | Returns -1, 0 or 1, by value. **`==` compares the zeros too,** so `2.50 != 2.5`. |
| `Context.new(precision)` | Starts a calculation, with 1 to 18 digits. Check a precision from outside with `Precision.of(n)`. You can set `context.precision` later. |
| `context.add(a, b)`, `subtract`, `multiply`, `divide` | Uses every digit of `a` and `b`, and rounds the answer to the precision. |
| `context.round(number, places)` | Gives exactly that many places, by rounding or adding zeros. -1 rounds to tens. |
| `context.parse(text)` | Reads text of any length, and rounds it to the precision. |
| `context.is_inexact`, `context.clear_inexact()` | Reads and lowers the flag. Dropping zeros doesn't raise it. |

A call that fails leaves the flag alone, and gives a `Problem`:

| Problem | When |
|-|-|
| `malformed` | The text isn't a number. |
| `too_many_digits` | `Number.parse` or `Number.new` is given over 18 digits, or the precision has no room for what `round` would give. |
| `overflow` | The rounded result's size is 1e1000 or more. |
| `underflow` | It's less than 1e-999, and isn't zero. |
| `division_by_zero` | The divisor is zero, even in 0 / 0. |

## Zeros
As far as the precision allows:
- A sum or a difference has the places of its finer operand: 12 + 0.000 is 12.000.
- A product has the places of both: 2.50 × 1.20 is 3.0000.
- An exact quotient has the dividend's places less the divisor's, or more if it needs them: 2.40 / 2 is 1.20, and 1 / 4 is 0.25. It's written out to the units, so 6 / 0.02 is 300, unless the dividend stops short of them, as 6e6 does.

A number that stops short of the units prints with an exponent, so 1250 rounded to hundreds is `1.2e3`. So does one that's smaller than 1e-18. There's no negative zero, infinity or NaN.

## Speed
A Number is two machine words, and the package's tables take about 12 KB. These times are for ten million weighings, on one core of a shared Xeon server whose speed varies by about a third.

| Load | Time |
|-|-|
| bench/laboratory.stet parses three readings, works out a fineness, compares it, keeps three totals and prints two figures. Precisions of 18 and 9 take about as long. | 1.3 s |
| The same, with `print_to` in place of interpolation | 0.9 s |
| bench/main.stet has only the arithmetic: a tare, a ratio, a scaling, a rounding and three totals | 0.3 s |

The quickest cases are numbers that aren't negative, text of 4 to 12 characters with up to seven places, printed numbers of up to 12 digits, and sums that need no rounding. In a chain of products, put the running result first and the factor second.

## What's proved, and what's tested
Proved:
- Adding, subtracting, multiplying, dividing, rounding and comparing never allocate, in a native build.
- Of a Context's calls, only `clear_inexact` lowers the flag, and one that fails doesn't change it.
- `divide` reports division by zero exactly when the divisor is zero.
- Adding two numbers with the same exponent, from -900 to 900, gives their exact sum with the same places and leaves the flag alone, if the precision has room for it.
- What `round` returns has exactly the places that were asked for.
- Given a quotient and a remainder, the step that rounds for `add`, `subtract`, `multiply`, `round` and `context.parse` picks the nearest whole number, and the even one in a tie. That the remainder is small enough for this is checked on every call. Finding those two, and making a result from the step's answer, are only tested. So is all of `divide`'s rounding, which doesn't use that step.

Tested:
- Each operation's result, zeros, flag and errors match a slow longhand version that uses big integers (longhand.tests), on inputs that favor ties, carries and the edges of the range. The five arithmetic operations also match Python's decimal module on 300,000 cases, allowing for the choices above.
- Printing, and reading text that has no exponent, match plain versions at every length and position of the point. Printed numbers read back the same, and malformed text is refused.
- Both benchmarks give the figures that Python's decimal module gave, and bench/main.stet does so within ten seconds.

The arithmetic's own integer overflows and table lookups are checked at run time wherever they aren't proved safe.
