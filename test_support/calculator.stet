// Answers lines such as "9 add 2.50 1.20", which begin with a precision. It lets the Python scripts
// in test/ call the package.
import assay { Context, Number, Precision, Series, Statistic }
import io

// Reads a list such as "2.5*3,2.50*1", which says how many times each reading is taken.
fn read_series(listed: Str) -> Series {
  var series = Series.new()
  for entry in listed.split(',') {
    (reading, times) = entry.cut('*')
    copies = times?.to_int() else panic("bad count")

    var run = Series.new()
    for bit in reverse 0..30 {
      run.join(run)
      if ((copies >> bit) & 1) == 1 { run.add(Number.parse(reading)) }
    }

    series.join(run)
  }

  series
}

fn work(edit context: Context, operation: Str, a: Str, b: Str) -> Number {
  // A statistic is followed by its readings, and then by its places or a dash.
  if Statistic.from_name(operation) is some(statistic) {
    series = read_series(a)
    if b == "-" { return context.summarize(series, statistic) }
    return context.summarize_to_places(series, statistic, b.to_int() else panic("bad places"))
  }

  match operation {
    "add" => context.add(Number.parse(a), Number.parse(b))
    "subtract" => context.subtract(Number.parse(a), Number.parse(b))
    "multiply" => context.multiply(Number.parse(a), Number.parse(b))
    "divide" => context.divide(Number.parse(a), Number.parse(b))
    "round" => context.round(Number.parse(a), b.to_int() else panic("bad places"))
    "compare" => Number.new(Number.parse(a).compare(Number.parse(b)), 0)
    "parse" => context.parse("{a}e{b}")
    else => panic("unknown operation")
  }
}

fn main() {
  for line in io.read_stdin().utf8_lossy().lines() {
    [digits, operation, a, b] = line.words().list() else panic("a line has four words")
    var context = Context.new(Precision.of(digits.to_int() else 0) else panic("bad precision"))
    number = work(edit context, operation, a, b) catch problem {
      Console.print(problem.name)
      continue
    }

    Console.print("{number} {context.is_inexact}")
  }
}
