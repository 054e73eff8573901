// Answers lines such as "9 add 2.50 1.20", which begin with a precision. It lets
// test/against_python.py call the package.
import assay { Context, Number, Precision }
import io

fn work(edit context: Context, operation: Str, a: Str, b: Str) -> Number {
  match operation {
    "add" => context.add(Number.parse(a), Number.parse(b))
    "subtract" => context.subtract(Number.parse(a), Number.parse(b))
    "multiply" => context.multiply(Number.parse(a), Number.parse(b))
    "divide" => context.divide(Number.parse(a), Number.parse(b))
    "round" => context.round(Number.parse(a), b.to_int() else panic("bad places"))
    "compare" => Number.new(Number.parse(a).compare(Number.parse(b)), 0)
    "parse" => context.parse("{a}e{b}")
    else => panic("unknown operation")
  }
}

fn main() {
  for line in io.read_stdin().utf8_lossy().lines() {
    [digits, operation, a, b] = line.words().list() else panic("a line has four words")
    var context = Context.new(Precision.of(digits.to_int() else 0) else panic("bad precision"))
    number = work(edit context, operation, a, b) catch problem {
      Console.print(problem.name)
      continue
    }

    Console.print("{number} {context.is_inexact}")
  }
}
