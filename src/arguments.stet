// Reads one word of a request as a value, or says what the word should have been.
import ./age_limits { AgeLimit, AgeLimits }
import ./calendar { Day, Days, Week }
import ./groups { Label }
import ./queries { Filter }
import ./ribbons { Colors }
import ./shipments { Terms }
import ./units { Boxes, BoxYield, Bunches, Name }
import ./warmth { Celsius, DegreeDays, Degrees, Maturity, Reading, TargetWarmth }

pub data SyntaxError { expected: Text }

pub fn name(word: Str) -> Name {
  Name.of(word) else fail SyntaxError { expected: "a name of 1 to 32 of a-z, 0-9, - and _" }
}

pub fn box_yield(word: Str) -> BoxYield {
  if Boxes.read(word) is some(boxes) and BoxYield.of(boxes) is some(valid) { return valid }
  fail SyntaxError { expected: "boxes per bunch, from 0.01 to 100" }
}

pub fn day(word: Str) -> Day {
  Day.parse(word) else fail SyntaxError { expected: "a date, such as 2027-01-31" }
}

pub fn week(word: Str) -> Week {
  Week.parse(word) else fail SyntaxError { expected: "a week, such as 2027-W01" }
}

pub fn colors(words: [Str]) -> Colors {
  Colors.of(words.map(word => name(word)))
    else fail SyntaxError { expected: "1 to 53 different colors" }
}

pub fn whole_number(word: Str, least: Int, most: Int, unit: Str) -> Int {
  claim if succeeds { least <= result <= most }

  if word.parse_digits(10) is some(number) and least <= number <= most { return number }
  fail SyntaxError { expected: "{least} to {most} {unit}" }
}

pub fn bunches(word: Str, least: Bunches = 1) -> Bunches {
  whole_number(word, least, units.max_bunches, "bunches")
}

pub fn shipment_bunches(word: Str) -> Int {
  whole_number(word, 0, units.max_shipment_bunches, "bunches")
}

pub fn label(field: Str, week_word: Str, color: Str) -> Label {
  Label { field: name(field), week: week(week_word), color: name(color) }
}

pub fn filter(words: [Str]) -> Filter {
  var parts = Filter {}
  for word in words {
    match word.cut('=') {
      ("color", some(value)) if parts.color is none => parts.color = name(value)
      ("field", some(value)) if parts.field is none => parts.field = name(value)
      ("from", some(value)) if parts.first_week is none => parts.first_week = week(value)
      ("through", some(value)) if parts.last_week is none => parts.last_week = week(value)
      else => fail SyntaxError { expected: "color=, field=, from= or through=, once each" }
    }
  }

  parts
}

fn celsius(word: Str) -> Celsius {
  if Degrees.read(word) is some(degrees) and Celsius.of(degrees) is some(valid) { return valid }
  fail SyntaxError { expected: "degrees Celsius, from -50.0 to 60.0" }
}

pub fn reading(low_word: Str, high_word: Str) -> Reading {
  low = celsius(low_word)
  high = celsius(high_word)
  if low > high { fail SyntaxError { expected: "the low, and then the high" } }
  Reading { low, high }
}

fn target_warmth(word: Str) -> TargetWarmth {
  if DegreeDays.read(word) is some(sum) and TargetWarmth.of(sum) is some(valid) { return valid }
  fail SyntaxError { expected: "degree-days, from 0.01 to 50000" }
}

pub fn maturity(base: Str, target: Str, usual: Str) -> Maturity {
  Maturity { base: celsius(base), target: target_warmth(target), usual: celsius(usual) }
}

pub fn days(word: Str) -> Days { whole_number(word, 1, calendar.max_days, "days") }

fn age_limit(word: Str) -> AgeLimit {
  (voyage, some(max_age)) = word.cut(':')
    else fail SyntaxError { expected: "voyage-days:age-days, such as 14:91" }
  AgeLimit { voyage: days(voyage), max_age: days(max_age) }
}

pub fn limits(words: [Str]) -> AgeLimits {
  AgeLimits.of(words.map(word => age_limit(word)))
    else fail SyntaxError { expected: "ever longer voyages, with ages that never rise" }
}

pub fn terms(cutting_day: Str, boxes: Str, voyage: Str) -> Terms {
  Terms {
    cutting_day: day(cutting_day),
    size: whole_number(boxes, 1, units.max_shipment_size, "boxes"),
    voyage: days(voyage),
  }
}
