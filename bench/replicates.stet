// Takes ten million readings one at a time, three times over, and times it. The figures go to
// standard output, and the times to standard error.
import assay { Context, Number, Series, Statistic }

// The two readings take turns.
fn ten_million_of(first: Str, second: Str) -> Series {
  readings = [Number.parse(first), Number.parse(second)]
  var series = Series.new()

  start = Clock.monotonic()
  for n in 0..10_000_000 { series.add(readings[n % 2]) }
  Log.line("{series.count} readings in {Clock.monotonic() - start}")
  series
}

fn report(series: Series) {
  var line = "{series.count}"
  for statistic in Statistic.all {
    var context = Context.new(9)
    line.add(" {context.summarize(series, statistic)}")
    if context.is_inexact { line.add("*") }
  }

  Console.print(line)
}

fn main() {
  var series = ten_million_of("12.3454", "12.3454")
  report(series)
  series.join(ten_million_of("12.3456", "12.3456"))
  report(series)

  // A reading takes longest when it has to be written out to the series' place.
  report(ten_million_of("1e24", "-0.01"))
}
