import server/scenarios
import ./scenes { load, outcome, send, with_server }

with scenarios

fn colors_of(weeks: [Str]) -> Text {
  weeks.map(week => "{send("clerk", "COLOR {week}").trim_prefix("OK color=")}").join(" ")
}

test "colors rotate through a year with 53 weeks" {
  with_server(() => {
    load("manager", ["RIBBONS 2026-W51 red blue white"])
    expect outcome("clerk", "COLOR 2026-W50") == "no_rotation"
    expect colors_of(["2026-W51", "2026-W53", "2027-W01", "2027-W02"]) == "red white red blue"
  })
}

test "a new rotation replaces the colors from its first week on" {
  with_server(() => {
    load("manager", ["RIBBONS 2027-W01 red blue", "RIBBONS 2027-W05 black"])
    load("manager", ["RIBBONS 2027-W03 green white"])
    expect colors_of(["2027-W02", "2027-W03", "2027-W06"]) == "blue green white"
  })
}

test "a rotation needs colors, and can't repeat one" {
  with_server(() => {
    expect outcome("manager", "RIBBONS 2027-W01") == "syntax"
    expect outcome("manager", "RIBBONS 2027-W01 red blue red") == "syntax"
  })
}
