// Carries ten million made-up weighings through tares, ratios and totals, and times it. The figures
// go to standard output, and the time to standard error.
import assay { Context, Number }

const weighings = 10_000_000

// A linear congruential generator, so that another language can easily make the same weighings.
type Balance { state: u64 = 1 }

fn Balance.weigh(edit self, low: Int, high: Int, places: Int) -> Number {
  @state = @state *% 6_364_136_223_846_793_005 +% 1_442_695_040_888_963_407
  Number.new(low + Int(((@state >> 32) * u64(high - low)) >> 32), -places)
}

fn main() {
  var context = Context.new(18), balance = Balance {}
  var total_sample = assay.zero, total_bead = assay.zero, total_fineness = assay.zero
  thousand = Number.parse("1000")

  start = Clock.monotonic()
  for _ in 0..weighings {
    tare = balance.weigh(200_000, 250_000, 4)
    gross = balance.weigh(26_000_000, 30_000_000, 6)
    bead = balance.weigh(100_000, 999_999, 6)

    sample = context.subtract(gross, tare)
    fineness = context.round(context.multiply(context.divide(bead, sample), thousand), 2)

    total_sample = context.add(total_sample, sample)
    total_bead = context.add(total_bead, bead)
    total_fineness = context.add(total_fineness, fineness)
  }

  Log.line("{weighings} weighings in {Clock.monotonic() - start}")
  Console.print("sample {total_sample}")
  Console.print("bead {total_bead}")
  Console.print("ratio {context.divide(total_bead, total_sample)}")
  Console.print("fineness {total_fineness}")
}
