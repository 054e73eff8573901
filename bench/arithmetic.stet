// Carries ten million made-up weighings through tares, ratios and totals, and times it. The figures
// go to standard output, and the time to standard error.
import assay { Context, Number }
import ./dice { Dice }

const weighings = 10_000_000

fn weigh(edit dice: Dice, low: Int, high: Int, places: Int) -> Number {
  Number.new(low + dice.below(high - low), -places)
}

fn main() {
  var context = Context.new(18), dice = Dice.new()
  var total_sample = assay.zero, total_bead = assay.zero, total_fineness = assay.zero
  thousand = Number.parse("1000")

  start = Clock.monotonic()
  for _ in 0..weighings {
    tare = weigh(edit dice, 200_000, 250_000, 4)
    gross = weigh(edit dice, 26_000_000, 30_000_000, 6)
    bead = weigh(edit dice, 100_000, 999_999, 6)

    sample = context.subtract(gross, tare)
    fineness = context.round(context.multiply(context.divide(bead, sample), thousand), 2)

    total_sample = context.add(total_sample, sample)
    total_bead = context.add(total_bead, bead)
    total_fineness = context.add(total_fineness, fineness)
  }

  Log.line("{weighings} weighings in {Clock.monotonic() - start}")
  Console.print("sample {total_sample}")
  Console.print("bead {total_bead}")
  Console.print("ratio {context.divide(total_bead, total_sample)}")
  Console.print("fineness {total_fineness}")
}
