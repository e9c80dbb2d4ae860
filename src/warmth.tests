import server/scenarios
import ./scenes { load, outcome, send, set_clock, with_server }

with scenarios

expect Maturity {}.warmth_of_day(Reading { low: 22.0, high: 31.1 }) == 12.55
expect Maturity {}.warmth_of_day(Reading { low: 8, high: 19 }) == 0
expect Maturity {}.warmth_of_day(none) == 12

test "warmth adds up from Monday through yesterday, and unread days count as usual ones" {
  with_server(() => {
    expect send("clerk", "WARMTH 2027-W01") == "OK age=3 warmth=36.00 unread_days=3"

    load("clerk", ["TEMP 2027-01-03 30 30", "TEMP 2027-01-04 20 21.1", "TEMP 2027-01-06 -2 9"])
    load("clerk", ["TEMP 2027-01-07 40 40"])
    expect send("clerk", "WARMTH 2027-W01") == "OK age=3 warmth=18.55 unread_days=1"
    expect send("clerk", "WARMTH 2026-W53") == "OK age=10 warmth=106.55 unread_days=7"

    load("manager", ["MATURITY 10 900 15", "TEMP 2027-01-04 20 20"])
    expect send("clerk", "WARMTH 2027-W01") == "OK age=3 warmth=15.00 unread_days=1"
  })
}

test "a week has had no warmth on its Monday morning" {
  with_server(() => {
    set_clock("2027-01-11T06:00:00Z")
    expect send("clerk", "WARMTH 2027-W02") == "OK age=0 warmth=0.00 unread_days=0"
  })
}

test "a reading that can't be right is refused" {
  with_server(() => {
    expect outcome("clerk", "TEMP 2027-01-08 20 30") == "future"
    expect outcome("clerk", "WARMTH 2027-W02") == "future"
    for temperatures in ["30 20", "72 88", "20.25 30", "20"] {
      expect outcome("clerk", "TEMP 2027-01-06 {temperatures}") == "syntax"
    }

    expect outcome("manager", "MATURITY 14 0 26") == "syntax"
  })
}
