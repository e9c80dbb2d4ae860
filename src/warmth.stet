// Accumulated warmth, in degree-days: each day adds its mean temperature's excess over a base.
import server/store
import ./calendar { Day, Week }

pub type Degrees = Decimal(1)
pub type Celsius = Degrees where -50 <= it <= 60

// The mean of two temperatures needs one more place than they have.
pub type DegreeDays = Decimal(2)

pub type TargetWarmth = DegreeDays where 0 < it <= 50_000

pub data Reading { low: Celsius, high: Celsius } where low <= high

// The defaults are common ones for Cavendish bananas.
pub data Maturity {
  base: Celsius = 14,          // Fruit doesn't grow on a day that's no warmer than this.
  target: TargetWarmth = 900,  // Fruit is mature once it has had this much warmth.
  usual: Celsius = 26,         // This stands in for the mean of a day that has no reading.
}

pub fn Maturity.warmth_of_day(self, reading: Reading?) -> DegreeDays {
  // A cold day never takes back the warmth of an earlier one.
  claim result >= 0

  twice_mean = if reading is some(known) { known.low + known.high } else { @usual + @usual }
  DegreeDays.units(5 * max((twice_mean - @base - @base).units, 0))
}

// The warmth that each week's bunches have had by the morning of one day.
pub type WarmthByWeek { totals: Map<Week, DegreeDays> }

// Covers the weeks from `oldest` through the one that has `day` in it.
pub fn WarmthByWeek.new(
  readings: store.Table<Day, Reading>,
  maturity: Maturity,
  oldest: Week,
  day: Day,
) -> WarmthByWeek {
  var totals = Map<Week, DegreeDays>(), total: DegreeDays = 0
  for number in reverse oldest.monday().number..day.number + 1 {
    current = Day { number }
    if current < day { total += maturity.warmth_of_day(readings.get(current)) }
    if current == current.week().monday() { totals[current.week()] = total }
  }

  WarmthByWeek { totals }
}

pub fn WarmthByWeek.of(self, week: Week) -> DegreeDays {
  @totals.get(week) else panic("the week is one of those that were asked for")
}
