// Days, ribbon weeks and ages.
import bytes { Bytes }
import time

// Days and weeks count from Monday, 1970-01-05, which is this day in std's numbering.
const first_monday = 4

pub data Day { number: Int } where 0 <= number <= 2_000_000

// An ISO week, from Monday to Sunday. It prints as 2027-W01.
pub data Week { number: Int } where 0 <= number <= 2_000_000 / 7

pub Day is Ordered, Bytes
pub Week is Ordered, Bytes

// The grower's longest age limit, and the furthest ahead that a cut can be planned.
pub const max_days = 365

pub type Days = Int where 1 <= it <= max_days

// Returns none outside the years 2000 to 2999, which leaves room to look ahead from any Day.
pub fn Day.from_date(date: time.Date) -> Day? {
  if not (2000 <= date.year <= 2999) { return none }
  Day { number: date.day_number() - first_monday }
}

pub fn Day.parse(text: Str) -> Day? { Day.from_date(try time.Date.parse(text)) }

pub fn Day.plus(self, days: Int) -> Day { Day { number: @number + days } }

pub fn Day.week(self) -> Week { Week { number: @number / 7 } }

fn Day.date(self) -> time.Date { time.Date.from_day_number(@number + first_monday) }

pub Day is Shown {
  fn text(self) -> Text { "{@date()}" }
}

pub fn Week.parse(text: Str) -> Week? {
  (year, rest) = text.cut_text("-W")
  number = try (try rest).parse_digits(10)
  if not (1 <= number <= 53) { return none }

  // January 4 is always in week 1.
  first = (try Day.parse("{year}-01-04")).week()
  week = Week { number: first.number + number - 1 }

  // This rules out week 53 of a year that has 52.
  if week.text() == text { week } else { none }
}

pub fn Week.monday(self) -> Day { Day { number: 7 * @number } }

// The age in days of a week's oldest bunches, which are those that were tagged on its Monday.
pub fn Week.age_on(self, day: Day) -> Int {
  // No bunch that was tagged in this week is older.
  claim every tagged: Day {
    if tagged.week() == self { day.number - tagged.number <= result }
  }

  claim result == day.number - 7 * @number

  day.number - @monday().number
}

pub Week is Shown {
  fn text(self) -> Text {
    (year, number) = @monday().date().iso_week()
    "{year}-W{number.zero_pad(2)}"
  }
}
