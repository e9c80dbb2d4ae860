// Accumulated warmth, in degree-days: each day adds its mean temperature's excess over a base.
import server/store
import ./calendar { Day, Week }

pub type Degrees = Decimal(1)
pub type Celsius = Degrees where -50 <= it <= 60

// The mean of two temperatures needs one more place than they have.
pub type DegreeDays = Decimal(2)

pub type TargetWarmth = DegreeDays where 0 < it <= 50_000

pub data Reading { low: Celsius, high: Celsius } where low <= high

// The defaults are common ones for Cavendish bananas.
pub data Maturity {
  base: Celsius = 14,          // Fruit doesn't grow on a day that's no warmer than this.
  target: TargetWarmth = 900,  // Fruit is mature once it has had this much warmth.
  usual: Celsius = 26,         // This stands in for the mean of a day that has no reading.
}

// A day's mean less the base, or else nothing, in hundredths of a degree.
spec fn excess(maturity: Maturity, reading: Reading?) -> Int {
  mean = match reading {
    some(known) => (10 * known.low.units + 10 * known.high.units) / 2
    none => 10 * maturity.usual.units
  }

  max(mean - 10 * maturity.base.units, 0)
}

// The warmth from a week's Monday through the eve of `day`, in hundredths of a degree-day.
pub spec fn accumulated(
  readings: store.Table<Day, Reading>,
  maturity: Maturity,
  week: Week,
  day: Day,
) -> Int {
  total_between(readings, maturity, 7 * week.number, day)
}

spec fn total_between(
  readings: store.Table<Day, Reading>,
  maturity: Maturity,
  first: Size,
  end: Day,
) -> Int {
  range_list(first, end.number).sum(number => excess(maturity, readings.row(Day { number })))
}

pub fn Maturity.warmth_of_day(self, reading: Reading?) -> DegreeDays {
  claim result.units == excess(self, reading)

  // A cold day never takes back the warmth of an earlier one.
  claim result >= 0

  twice_mean = if reading is some(known) { known.low + known.high } else { @usual + @usual }
  DegreeDays.units(5 * max((twice_mean - @base - @base).units, 0))
}

// The warmth that each week's bunches have had by the morning of one day.
pub type WarmthByWeek { totals: Map<Week, DegreeDays> }

// Covers the weeks from `oldest` through the one that has `day` in it.
pub fn WarmthByWeek.new(
  readings: store.Table<Day, Reading>,
  maturity: Maturity,
  oldest: Week,
  day: Day,
) -> WarmthByWeek {
  claim every week: Week {
    if oldest.number <= week.number and 7 * week.number <= day.number {
      result.has(week, accumulated(readings, maturity, week, day))
    } else {
      result.lacks(week)
    }
  }

  var totals = Map<Week, DegreeDays>(), total: DegreeDays = 0
  for number in reverse oldest.monday().number..day.number + 1 {
    invariant total.units == total_between(readings, maturity, number, day)
    invariant every week: Week {
      if number <= 7 * week.number <= day.number {
        totals.get(week)?.units == accumulated(readings, maturity, week, day)
      } else {
        totals.get(week) is none
      }
    }

    current = Day { number }
    if current < day { total += maturity.warmth_of_day(readings.get(current)) }
    if current == current.week().monday() { totals[current.week()] = total }
  }

  WarmthByWeek { totals }
}

pub spec fn WarmthByWeek.has(self, week: Week, hundredths: Int) -> Bool {
  @totals.get(week) is some(total) and total.units == hundredths
}

pub spec fn WarmthByWeek.lacks(self, week: Week) -> Bool { @totals.get(week) is none }

pub fn WarmthByWeek.of(self, week: Week) -> DegreeDays {
  @totals.get(week) else panic("the week is one of those that were asked for")
}
