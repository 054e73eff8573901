# Notes

## Open questions about the spec
None.

## Rules that must always hold
1. Every answer is the one I'd get by longhand, rounded just once to the precision or the place that
   I asked for, with a tie going to the even digit. A figure of a series comes from all of its
   readings in the same way.
2. My trailing zeros are kept: 2.50 plus 1.20 is 3.70.
3. The inexact flag goes up exactly when rounding changes a value, and stays up until I clear it.
4. Printing never rounds. A number reads back with the same digits and trailing zeros, and it's in
   plain figures, however long, unless those wouldn't read back the same. It has the same
   characters whether I print it by itself or append it to a text.
5. Malformed text, overflow and division by zero give me an error, and never a wrong figure. A call
   that fails leaves the series, the flag and the precision as they were.
6. With a precision from 1 to 18, no call crashes.
7. The order in which I enter a series' readings, or split and join them, never changes a figure,
   its zeros or the flag.
8. A series doesn't grow with its readings. In a native build, neither arithmetic nor a series
   allocates, and ten million weighings or readings take seconds at most.
9. Appending a number takes about the same time however long the text already is, in every kind of
   build.

## Other rules
- Leading zeros don't count as digits, and trailing zeros do.
- An empty series has no place, so joining one adds no zeros: 1e3 alone still has the total 1e3.
- `too_many_digits` has the same words wherever it's given: `too many digits: a number holds 18, a
  figure rounded to a place must fit the precision, and a series' readings must fit 27 at its finest
  place`.
- `too_few_readings` comes before any error about the places that were asked for.
