fn monday_of(text: Str) -> Text? { Week.parse(text).map(week => "{week.monday()}") }

expect monday_of("2027-W01") == "2027-01-04"
expect monday_of("2026-W01") == "2025-12-29"
expect monday_of("2026-W53") == "2026-12-28"
expect monday_of("2000-W01") == "2000-01-03"
expect monday_of("2999-W52") == "2999-12-23"

test "a malformed week is refused" {
  text = each("2027-W53", "2027-W00", "2027-W1", "2027-W001", "2027-01", "1999-W10", "blue", "")
  expect Week.parse(text) is none
}

test "a malformed day is refused" {
  expect Day.parse(each("2027-02-29", "2027-1-7", "1999-12-31", "3000-01-01", "")) is none
}

test "each day of thirty years prints as it's read, and so does its week" {
  start = Day.parse("2020-01-01") else panic("that's a date")
  for offset in 0..11_000 {
    day = start.plus(offset)
    expect Day.parse("{day}") == day
    expect Week.parse("{day.week()}") == day.week()
    expect day.week().age_on(day) == day.date().weekday() - 1
  }
}
