// Times a laboratory's run of ten million varied weighings, from text to text, at precisions of 18
// and 9. The figures go to standard output, and the times, which leave out making up the readings,
// to standard error.
//
// Usage: laboratory [REPEATS] [print_to]. It prints by interpolation unless it's given `print_to`.
import assay { Context, Number }
import ./dice { Dice }

// The readings come a sheet at a time, and no two sheets are alike.
const sheets = 2_000
const weighings_per_sheet = 5_000

data Weighing { tare: Text, gross: Text, bead: Text, balance: Int, places: Int }

// Each balance has its own calibration factor.
const factors = ["0.99987", "1.00012", "0.999935", "1.0004"]

type Run {
  working: Context,
  totaling: Context = Context.new(18),
  sample: Number = assay.zero,
  bead: Number = assay.zero,
  fineness: Number = assay.zero,
  passed: Int = 0,
  checksum: u64 = 0,
  time: Duration = 0s,
}

fn Run.work(edit self, sheet: [Weighing], edit report: Text, is_direct: Bool) {
  thousand = Number.parse("1000")
  limit = Number.parse("585.0")
  calibrations = factors.map(factor => Number.parse(factor))

  for weighing in sheet {
    tare = Number.parse(weighing.tare)
    gross = Number.parse(weighing.gross)
    bead = Number.parse(weighing.bead)

    sample = @working.subtract(gross, tare)
    per_thousand = @working.multiply(@working.divide(bead, sample), thousand)
    calibrated = @working.multiply(per_thousand, calibrations[weighing.balance])
    fineness = @working.round(calibrated, weighing.places)
    @passed += Int(fineness.compare(limit) >= 0)

    @sample = @totaling.add(@sample, sample)
    @bead = @totaling.add(@bead, bead)
    @fineness = @totaling.add(@fineness, fineness)
    if is_direct {
      sample.print_to(edit report)
      report.push(' ')
      fineness.print_to(edit report)
      report.push('\n')
    } else {
      report.add("{sample} {fineness}\n")
    }
  }
}

// Returns a mass from 1 g to 400 g, in micrograms. It's as likely to have 1, 2 or 3 whole digits.
fn any_mass(edit dice: Dice) -> Int {
  least = 10.pow(6 + dice.below(3))
  least + dice.below(min(9 * least, 300_000_000))
}

// What a balance prints for a mass in micrograms. It has 4 to 9 digits.
fn reading(mass: Int, places: Int) -> Text {
  "{mass / 1_000_000}.{(mass % 1_000_000 / 10.pow(6 - places)).zero_pad(places)}"
}

fn any_weighing(edit dice: Dice) -> Weighing {
  var tare = any_mass(edit dice), sample = any_mass(edit dice)
  share = 300 + dice.below(700)
  var bead = sample * share / 1000 + dice.below(1000)

  // One time in ten, the masses are round enough for the quotient to be exact.
  if dice.below(10) == 0 {
    tare -= tare % 1000
    sample -= sample % 100_000
    bead = sample * (share / 10) / 100
  }

  Weighing {
    tare: reading(tare, 3 + dice.below(4)),
    gross: reading(tare + sample, 3 + dice.below(4)),
    bead: reading(bead, 3 + dice.below(4)),
    balance: dice.below(factors.size),
    places: 1 + dice.below(2),
  }
}

fn run_once(is_direct: Bool) -> [Run; 2] {
  var runs = [Run { working: Context.new(18) }, Run { working: Context.new(9) }]
  var dice = Dice.new(), report = ""
  for _ in 0..sheets {
    sheet = List.filled_by(weighings_per_sheet, _ => any_weighing(edit dice))
    for edit run in runs {
      report.clear()
      start = Clock.monotonic()
      run.work(sheet, edit report, is_direct)
      run.time += Clock.monotonic() - start
      for byte in report.bytes { run.checksum = run.checksum *% 31 +% byte }
    }
  }

  runs
}

fn main() {
  repeats = (Env.args().first() else "1").to_int() else panic("REPEATS is a count")
  is_direct = Env.args().any(argument => argument == "print_to")
  for _ in 0..repeats {
    for run in run_once(is_direct) {
      Log.line("precision {run.working.precision}: {run.time}")
      Console.print("precision {run.working.precision}")
      Console.print("sample {run.sample}, bead {run.bead}, fineness {run.fineness}")
      Console.print("inexact: working {run.working.is_inexact}, totals {run.totaling.is_inexact}")
      Console.print("{run.passed} passed, and the report's checksum is {run.checksum}")
    }
  }
}
