# Reviews

## 2027-01-06, at 6fb3c51
No bug found.

**Tried,** from a separate program that imports the package:
- About 900,000 calls against a new model in exact fractions, checking digits, zeros, errors, both ways of printing and reading back. One Context carried its flag through failures and changes of precision. The inputs favored ties, carries, powers of 2, 5 and 10, operands far apart, the edges of the range, and the largest and smallest Int as places or an exponent.
- Among those, series with a known standard deviation (ties too), equal readings with different places, a series joined to itself up to the count's limit, and figures after a refused reading or join.
- Also among them, every text of up to six of `05.e-+` and a space, a stray ASCII or Unicode character at each position of a short reading, and exponents beyond 64 bits.
- Texts of 50 million digits, with a tie broken by the last one. Each was right, in under a second.
- Forging a Number or writing to the flag, which don't compile. README.md's samples, the demo, the three benchmarks and `stet prove deps` do as it says.

**For the owner to decide.** These are documented, but could hurt a user:
1. **An exponent can still reach a certificate,** though the printing ticket asks for none. This is the open question in NOTES.md, and it needs no exponent in the input. At precision 4, 9999 + 1 prints as `1.000e4`, with the flag down. At precision 18, 40 rounded to tens prints as `4e1`, and to hundreds as `0e2`, much like the ticket's `0e-19`. An exponent in the input spreads, too: 0.75 × 1e3 prints as `7.5e2`.
2. **One very fine reading can make a series refuse ordinary ones.** After 3.33333333333333333e-11, which could be an unrounded quotient, 0.5 gives `too_many_digits`. The message is "the number needs more digits than the precision allows", but the limit is the series' 27 digits, and no greater precision would help.
3. **A precision of 0 or 19 from input panics,** unless the caller checks it with `Precision.of`.

**Noticed.** `Log.line` cuts the longest figure short with `...`, before its first digit that isn't zero. That's the log's doing, and `Console.print` gives all of it.

**What's called proved.** "Dividing back" in README.md said more than its claim does. At precision 3, 2.50 × 1.20 is 3.00 with the flag down, and so exact, but 3.00 / 1.20 is 2.5 and not 2.50. Both answers follow the rules for zeros, so it's the sentence that needed correcting. The other rules match their claims.

## 2027-01-06, a second review, at 84e0c51
One bug, in speed. No wrong figure, flag or error was found.

**Bug: in a program built for JavaScript, `print_to` takes minutes to write a long report.** Put this in a project that has added the package, as src/report.stet. Build it with `stet release src/report.stet --js tmp/js`, and run `node tmp/js/report.js`.

```stet
import lab/assay { Number }

fn main() {
  weighing = Number.parse("12.8450")
  var report = ""
  for _ in 0..200_000 {
    weighing.print_to(edit report)
    report.add("\n")
  }

  Console.print(report)
}
```

- **The right answer** is this 1.6 MB report in under a second. README.md calls `print_to` "the quicker way to print many", and doesn't limit that to native builds. With `report.add("{weighing}")` in its place, the same program takes 0.26 s in JavaScript.
- **What it did.** It wrote the right characters, but took 128 s. Twice the weighings take about four times as long: with varied ones, 50,000 took 9 s, 100,000 took 34 s, 200,000 took 148 s, and 400,000 were stopped after five minutes. Negative weighings are as slow. Numbers of 16 digits aren't, and nor are native and Wasm builds.

**Tried,** from a separate program that imports the package, where the first review didn't look:
- 447,921 cases against the Python models in test/, on each of seven builds: plain, development, release, `--min`, `--no-avx512`, JavaScript and Wasm. Most were products and quotients built to fall within two units of a tie or of an exact answer. Others paired the powers of 2 and 10 and the numbers just below them, or had irrational standard deviations very near a tie. An ARM build compiles, but wasn't run, and no web page was tried.
- Chains of ten million signed products, quotients, rounded sums and far-apart differences, at precisions 18 and 7. Each ended on Python's figure, in under a second natively.
- A series of ten million readings, taken in order and as 500 parts on several cores. Both gave the same figures, and the total, mean and standard deviation were Python's.
- The flag through nested calls and closures, and a standard deviation worked out at build time.
- Misuses that could give a wrong answer silently. `<`, `max` and sorting on Numbers, putting one in JSON, `==` on series, and changing a captured Context from tasks all fail to compile.

**For the owner to decide:**
1. **Ten million weighings take 30 s in JavaScript.** That's bench/main.stet, for which README.md gives 0.3 s without saying that its times are for native builds. The figures are right.
2. **`== assay.zero` misses a zero that has places.** 2.50 less 2.50 is 0.00, which isn't `== assay.zero`, so a caller's test for an empty sample would silently miss it. README.md does warn that `==` compares the zeros, and offers `compare`.
