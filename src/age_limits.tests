import server/scenarios
import ./scenes { load, outcome, rows, with_plantation }

with scenarios

const bands: AgeLimits = [
  AgeLimit { voyage: 10, max_age: 98 },
  AgeLimit { voyage: 20, max_age: 91 },
]

expect max_age_for(bands, 1) == 98
expect max_age_for(bands, 10) == 98
expect max_age_for(bands, 11) == 91
expect max_age_for(bands, 21) is none

test "limits replace the earlier ones, and have to be in order" {
  with_plantation(() => {
    load("manager", ["LIMITS 5:100", "LIMITS 10:98 20:91 30:91"])
    for limits in ["", "10", "0:90", "10:366", "20:91 10:98", "10:91 20:98", "10:98 10:91"] {
      expect outcome("manager", "LIMITS {limits}") == "syntax"
    }

    expect rows("clerk", "SETTINGS") == [
      "RIBBONS 2026-W37 red blue white green",
      "MATURITY 14.0 900.00 26.0",
      "LIMITS 10:98 20:91 30:91",
    ]
  })
}
