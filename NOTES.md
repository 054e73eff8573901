# Notes

## Open questions about the spec
- **A figure under 1e-999 that's asked for to a number of places.** No Number is that small, so
  today's rounding to a place never meets one. The errors go by the rounded figure, as they do
  there. So the mean of 1e-999 and 0 is an inexact 0.00 to two places, `underflow` to 1000 places,
  and `too_many_digits` once the precision has no room for it. The other choice is `underflow` for
  all three.

## Rules that must always hold
1. Every answer is the one I'd get by longhand, rounded just once to my working precision, with a
   tie going to the even digit.
2. My trailing zeros are kept: 2.50 plus 1.20 is 3.70.
3. The inexact flag goes up exactly when rounding changes a value, and stays up until I clear it.
4. A printed number reads back with the same digits and trailing zeros.
5. Malformed text, overflow and division by zero give me an error, and never a wrong figure or a
   crash.
6. Arithmetic allocates nothing, and ten million weighings take seconds at most.
7. Every figure of a series is what I'd get by longhand from all of its readings, rounded just once.
8. The order in which I enter the readings, or split and join them, never changes a figure, its
   zeros or the flag.
9. A series allocates nothing and doesn't grow with its readings, and ten million readings take
   seconds at most.
10. A call that fails leaves the series, the flag and the precision as they were, and no call on a
    series panics.

## Other rules
- Leading zeros don't count as digits, and trailing zeros do.
- A zero with over 18 places prints with an exponent, as in `0e-19`.
- An empty series has no place, so joining one adds no zeros: 1e3 alone still has the total 1e3.
- `too_few_readings` comes before any error about the places that were asked for.
