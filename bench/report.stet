// Appends the numbers that it's given to one report, a line each, over and over, and times it. The
// report goes to standard output, and the time to standard error.
//
// Usage: report HEADINGS REPEATS NUMBER... The report starts with HEADINGS lines that say "µg".
import assay { Number }

fn main() {
  arguments = Env.args()
  [headings, repeats, ..] = arguments else panic("give HEADINGS, REPEATS and the numbers")
  numbers = arguments[2..].map(argument => Number.parse("{argument}"))
  var report = "µg\n".repeat(headings.to_int() else panic("HEADINGS is a count"))

  start = Clock.monotonic()
  for _ in 0..(repeats.to_int() else panic("REPEATS is a count")) {
    for number in numbers {
      number.print_to(edit report)
      report.add("\n")
    }
  }

  Log.line("appended in {(Clock.monotonic() - start).ms()} ms")
  Console.print(report)
}
