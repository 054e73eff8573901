# Notes

## Open questions about the spec
- **Results that are too small.** The spec names overflow but not underflow. Rounding such a result
  to zero wouldn't equal the longhand answer, so it's an error of its own, `underflow`.
- **Rounding to a place that the precision can't reach,** such as 1234.5 to two places at a
  precision of five. Giving fewer places would misstate how finely the figure is known, so it's an
  error, `too_many_digits`.

## Rules that must always hold
1. Every answer is the one I'd get by longhand, rounded just once to my working precision, with a
   tie going to the even digit.
2. My trailing zeros are kept: 2.50 plus 1.20 is 3.70.
3. The inexact flag goes up exactly when rounding changes a value, and stays up until I clear it.
4. A printed number reads back with the same digits and trailing zeros.
5. Malformed text, overflow and division by zero give me an error, and never a wrong figure or a
   crash.
6. Arithmetic allocates nothing, and ten million weighings take seconds at most.

## Other rules
- A zero's exponent stays from -999 to 999. Where `add`, `subtract`, `multiply`, `divide` or
  `context.parse` would take it further, it stops at that limit, with no error and no flag. The calls
  that promise exact places (`Number.parse`, `Number.new` and `round`) report overflow or underflow.
- Leading zeros don't count as digits, and trailing zeros do.
- A zero with over 18 places prints with an exponent, as in `0e-19`.
