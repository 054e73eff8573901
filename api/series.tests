import random
import ../test_support/longhand
import ../test_support/samples { any_readings, on_paper, repeated, series_of, tiny_figure }
import ../wide

// All that a series' figures are worked from.
data State { count: Int, place: Int, ends: [Number; 2], sums: [i128; 3], scatter: wide.Wide }

fn Series.state(self) -> State {
  State {
    count: @count,
    place: @place,
    ends: [@low, @high],
    sums: [@tally.least, @tally.greatest, @tally.sum],
    scatter: @tally.scatter(@count),
  }
}

fn Series.outline(self) -> Text { "{@count} from {@lowest()} to {@highest()}" }

test "a series gives its count, and its lowest and highest readings as written" {
  expect series_of("916.6 916.7 916.8").outline() == "3 from 916.6 to 916.8"
  expect series_of("1.2e3 0.001 -4.50").outline() == "3 from -4.50 to 1.2e3"
}

test "of equal readings, the one with the most places is given" {
  readings = each("2.5 2.500 2.50", "2.500 2.50 2.5", "2.50 2.5 2.500")
  expect series_of(readings).outline() == "3 from 2.500 to 2.500"
  expect series_of("0 0.00 0e5").outline() == "3 from 0.00 to 0.00"
}

test "an empty series has no lowest or highest reading" {
  expect Series.new().count == 0
  expect Series.new().lowest() fails :too_few_readings
  expect Series.new().highest() fails :too_few_readings
}

test "a reading is refused if it or an earlier one wouldn't fit in 27 digits" {
  var series = series_of("1e24 0.01")
  reading = each("0.001", "1e25", "-1e25", "0.000", "1e999", "0e-999")
  expect series.add(Number.parse(reading)) fails :too_many_digits
  expect series.join(series_of(reading)) fails :too_many_digits
  expect series.outline() == "2 from 0.01 to 1e24"
  expect series.state() == series_of("1e24 0.01").state()
}

test "a zero always fits" {
  lowest = tiny_figure("0", places: 999)
  highest = tiny_figure("15", places: 1000)
  expect series_of("0e999 0e-999 1.5e-999 0e999").outline() == "4 from {lowest} to {highest}"
}

test "an empty series brings no place to a join" {
  var series = Series.new()
  series.join(series_of("1e999"))
  series.join(Series.new())
  expect series.state() == series_of("1e999").state()
}

test "the thirtieth doubling of a series is refused" {
  var series = series_of("1")
  for _ in 0..29 { series.join(series) }
  before = series.state()
  expect series.join(series) fails :too_many_readings
  expect series.count == 536_870_912 and series.state() == before
}

test "a series holds a billion readings, and that limit comes before the one on digits" {
  var series = repeated("1", 999_999_999)
  series.add(Number.parse("2"))
  series.join(Series.new())
  expect series.add(Number.parse(each("1", "1e30"))) fails :too_many_readings
  expect series.outline() == "1000000000 from 1 to 2"
}

test "taking readings agrees with longhand" (seed: u64) {
  var rng = random.new(seed), series = Series.new(), taken = List<longhand.Figure>()
  for reading in any_readings(edit rng) {
    before = series.state()
    if longhand.fit_one_series(taken + [on_paper(reading)]) {
      series.add(reading)
      taken.push(on_paper(reading))
    } else {
      expect series.add(reading) fails :too_many_digits
      expect series.state() == before
    }

    expect series.count == taken.size
    expect on_paper(series.lowest()) == longhand.extreme(taken, -1)
    expect on_paper(series.highest()) == longhand.extreme(taken, 1)
  }
}

// Splits the readings at random, and joins the pieces.
fn in_pieces(edit rng: random.Rng, readings: [Number]) -> Series fails Problem {
  var series = Series.new()
  if rng.chance(0.4) {
    middle = rng.between(0, readings.size)
    series = in_pieces(edit rng, readings[..middle])
    series.join(in_pieces(edit rng, readings[middle..]))
  } else {
    for reading in readings { series.add(reading) }
  }

  series
}

test "shuffling, splitting and joining make the same series, or the same refusal" (seed: u64) {
  var rng = random.new(seed)
  for _ in 0..20 {
    var readings = any_readings(edit rng)
    if longhand.fit_one_series(readings.map(on_paper)) {
      first = in_pieces(edit rng, readings)
      rng.shuffle(edit readings)
      expect in_pieces(edit rng, readings).state() == first.state()
    } else {
      expect in_pieces(edit rng, readings) fails :too_many_digits
    }
  }
}
