# Reviews

## 2027-01-06, at 6fb3c51
No bug found.

**Tried,** from a separate program that imports the package:
- About 900,000 calls against a new model in exact fractions, checking digits, zeros, errors, both ways of printing and reading back. One Context carried its flag through failures and changes of precision. The inputs favored ties, carries, powers of 2, 5 and 10, operands far apart, the edges of the range, and the largest and smallest Int as places or an exponent.
- Among those, series with a known standard deviation (ties too), equal readings with different places, a series joined to itself up to the count's limit, and figures after a refused reading or join.
- Also among them, every text of up to six of `05.e-+` and a space, a stray ASCII or Unicode character at each position of a short reading, and exponents beyond 64 bits.
- Texts of 50 million digits, with a tie broken by the last one. Each was right, in under a second.
- Forging a Number or writing to the flag, which don't compile. README.md's samples, the demo, the three benchmarks and `stet prove deps` do as it says.

**For the owner to decide.** These are documented, but could hurt a user:
1. **An exponent can still reach a certificate,** though the printing ticket asks for none. This is the open question in NOTES.md, and it needs no exponent in the input. At precision 4, 9999 + 1 prints as `1.000e4`, with the flag down. At precision 18, 40 rounded to tens prints as `4e1`, and to hundreds as `0e2`, much like the ticket's `0e-19`. An exponent in the input spreads, too: 0.75 × 1e3 prints as `7.5e2`.
2. **One very fine reading can make a series refuse ordinary ones.** After 3.33333333333333333e-11, which could be an unrounded quotient, 0.5 gives `too_many_digits`. The message is "the number needs more digits than the precision allows", but the limit is the series' 27 digits, and no greater precision would help.
3. **A precision of 0 or 19 from input panics,** unless the caller checks it with `Precision.of`.

**Noticed.** `Log.line` cuts the longest figure short with `...`, before its first digit that isn't zero. That's the log's doing, and `Console.print` gives all of it.

**What's called proved.** "Dividing back" in README.md said more than its claim does. At precision 3, 2.50 × 1.20 is 3.00 with the flag down, and so exact, but 3.00 / 1.20 is 2.5 and not 2.50. Both answers follow the rules for zeros, so it's the sentence that needed correcting. The other rules match their claims.
