#!/bin/sh
# A program that says `must not panic` has to be able to make every public call. Stet checks that
# in the program, where a call's own `claim never panics` may not be enough.
set -e

package=$PWD
program=$(mktemp -d)
trap 'rm -rf "$program"' EXIT

cd "$program"
stet new . tool empty
stet add "$package" lab/assay

cat > src/main.stet <<'END'
import lab/assay { Context, Number, Precision, Series, Statistic }

must not panic

fn work(text: Str, n: Int) -> Text {
  var context = Context.new(Precision.of(n) else 9)
  a = Number.parse(text)
  b = Number.new(n, n)

  var series = Series.new()
  series.add(a)
  series.add(b)
  series.join(series)
  statistic = Statistic.all.get(n) else :total

  answers = [
    context.parse(text),
    context.add(a, b),
    context.subtract(a, b),
    context.multiply(a, b),
    context.divide(a, b),
    context.round(a, n),
    series.lowest(),
    series.highest(),
    context.summarize(series, statistic),
    context.summarize_to_places(series, statistic, n),
  ]

  var report = "{a} {a.compare(b)} {a == assay.zero} {context.is_inexact} {series.count}"
  for answer in answers { answer.print_to(edit report) }
  context.clear_inexact()
  report
}

fn main() {
  [text, n] = Env.args() else { return }
  Console.print(work("{text}", n.to_int() else 0) catch problem { "{problem}" })
}
END

stet prove
