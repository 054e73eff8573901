// A worksheet for three gold assays: take off each tare, and find the fineness in parts per
// thousand. Then report the replicates of a fourth.
import assay { Context, Number, Series, Statistic }

// The readings are in grams, as the balance printed them.
data Weighing { gross: Str, tare: Str, bead: Str }

const weighings = [
  Weighing { gross: "12.8450", tare: "12.3450", bead: "0.37500" },
  Weighing { gross: "12.6021", tare: "12.1003", bead: "0.45990" },
  Weighing { gross: "12.9100", tare: "12.5100", bead: "0.23410" },
]

// The finenesses that were found for five samples of one bar.
const replicates = ["916.6", "916.7", "916.8", "916.5", "916.75"]

fn note(context: Context) -> Str {
  if context.is_inexact { "rounded" } else { "exact" }
}

fn report_replicates(edit context: Context) {
  var series = Series.new()
  for replicate in replicates { series.add(Number.parse(replicate)) }
  Console.print("{series.count} replicates, from {series.lowest()} to {series.highest()}")

  for statistic in [Statistic.mean, :range, :standard_deviation] {
    context.clear_inexact()
    figure = context.summarize_to_places(series, statistic, 2)
    Console.print("{statistic.name.replace("_", " ")} {figure} ({note(context)})")
  }
}

fn main() {
  var context = Context.new(12), total = assay.zero
  thousand = Number.parse("1000")

  for weighing in weighings {
    context.clear_inexact()
    sample = context.subtract(Number.parse(weighing.gross), Number.parse(weighing.tare))
    ratio = context.divide(Number.parse(weighing.bead), sample)
    fineness = context.round(context.multiply(ratio, thousand), 1)
    total = context.add(total, sample)

    Console.print("sample {sample} g, fineness {fineness} ({note(context)})")
  }

  Console.print("total {total} g")
  report_replicates(edit context)
}
