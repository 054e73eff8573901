// A worksheet for three gold assays: take off each tare, and find the fineness in parts per
// thousand.
import assay { Context, Number }

// The readings are in grams, as the balance printed them.
data Weighing { gross: Str, tare: Str, bead: Str }

const weighings = [
  Weighing { gross: "12.8450", tare: "12.3450", bead: "0.37500" },
  Weighing { gross: "12.6021", tare: "12.1003", bead: "0.45990" },
  Weighing { gross: "12.9100", tare: "12.5100", bead: "0.23410" },
]

fn main() {
  var context = Context.new(12), total = assay.zero
  thousand = Number.parse("1000")

  for weighing in weighings {
    context.clear_inexact()
    sample = context.subtract(Number.parse(weighing.gross), Number.parse(weighing.tare))
    ratio = context.divide(Number.parse(weighing.bead), sample)
    fineness = context.round(context.multiply(ratio, thousand), 1)
    total = context.add(total, sample)

    note = if context.is_inexact { "rounded" } else { "exact" }
    Console.print("sample {sample} g, fineness {fineness} ({note})")
  }

  Console.print("total {total} g")
}
