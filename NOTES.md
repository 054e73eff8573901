# Notes

## Open questions about the spec
- **Results that are too small.** The spec names overflow but not underflow. Rounding such a result
  to zero wouldn't equal the longhand answer, so it's an error of its own, `underflow`.
- **Rounding to a place that the precision can't reach,** such as 1234.5 to two places at a
  precision of five. Giving fewer places would misstate how finely the figure is known, so it's an
  error, `too_many_digits`.
- **Exact quotients that are written out.** 6 / 0.02 is 300, as long division gives, though only its
  3 was weighed. If the precision can't reach the units, the zeros fill it: 6 / 2e-30 is
  3.00000000e30 at nine digits. The other choice is never to add them, which gives 3e2 and 3e30.
- **A precision outside 1 to 18.** The spec doesn't list it among the errors, so it's a caller's
  mistake, and panics. `Context.new` could report an error instead.

## Rules that must always hold
1. Every answer is the one I'd get by longhand, rounded just once to my working precision, with a
   tie going to the even digit.
2. My trailing zeros are kept: 2.50 plus 1.20 is 3.70.
3. The inexact flag goes up exactly when rounding changes a value, and stays up until I clear it.
4. A printed number reads back with the same digits and trailing zeros.
5. Malformed text, overflow and division by zero give me an error, and never a wrong figure or a
   crash.
6. Arithmetic allocates nothing, and ten million weighings take seconds at most.

## Other rules
- Leading zeros don't count as digits, and trailing zeros do.
- A zero with over 18 places prints with an exponent, as in `0e-19`.
