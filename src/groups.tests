import server/scenarios
import ./scenes {
  clerk_token, load, outcome, race_outcomes, send, set_clock, sign_in, with_plantation,
}

with scenarios

test "weeks that share a color are counted apart" {
  with_plantation(() => {
    load("clerk", ["TAG north 2026-W41 red 100", "TAG north 2026-W45 red 80"])
    load("clerk", ["TAG south 2026-W45 red 7", "TAG north 2026-W46 blue 5"])
    load("clerk", ["LOSS north 2026-W45 red 30", "FOUND north 2026-W45 red 10"])

    expect send("clerk", "COUNT color=red")
      == "OK groups=3 tagged=187 standing=167 assigned=0 harvested=0 lost=20"
    expect send("clerk", "COUNT through=2026-W41")
      == "OK groups=1 tagged=100 standing=100 assigned=0 harvested=0 lost=0"
    expect send("clerk", "COUNT field=north from=2026-W45 through=2026-W45")
      == "OK groups=1 tagged=80 standing=60 assigned=0 harvested=0 lost=20"
  })
}

test "a count that can't be right is refused, and changes nothing" {
  with_plantation(() => {
    load("clerk", ["TAG north 2026-W41 red 100", "LOSS north 2026-W41 red 40"])
    for (request, reason) in [
      ("TAG north 2026-W41 red 100", "group_exists"),
      ("TAG north 2026-W42 red 1", "wrong_color"),
      ("TAG north 2026-W36 green 1", "no_rotation"),
      ("TAG north 2027-W02 white 1", "future"),
      ("TAG west 2026-W41 red 1", "no_field"),
      ("TAG south 2026-W41 red 0", "syntax"),
      ("TAG south 2026-W41 red 10000001", "syntax"),
      ("FOUND north red 1", "syntax"),
      ("LOSS north red 61", "too_few"),
      ("LOSS north 2026-W45 red 1", "no_group"),
      ("LOSS north 2026-W41 blue 1", "wrong_color"),
      ("LOSS north 2026-W41 red 61", "too_few"),
      ("FOUND north 2026-W41 red 41", "too_few"),
      ("RECOUNT north 2026-W41 red 39", "already_used"),
      ("COUNT field=west", "no_field"),
      ("COUNT color=red color=blue", "syntax"),
    ] {
      expect (request, outcome("clerk", request)) == (request, reason)
    }

    expect send("clerk", "COUNT")
      == "OK groups=1 tagged=100 standing=60 assigned=0 harvested=0 lost=40"
  })
}

test "a week can be tagged from its Monday on" {
  with_plantation(() => {
    set_clock("2027-01-10T23:59:00Z")
    expect outcome("clerk", "TAG north 2027-W02 white 1") == "future"
    set_clock("2027-01-11T00:00:00Z")
    load("clerk", ["TAG north 2027-W02 white 1"])
  })
}

test "a tagged week keeps its color until its groups are recounted to nothing" {
  with_plantation(() => {
    load("clerk", ["TAG north 2026-W41 red 100", "RECOUNT north 2026-W41 red 90"])
    expect send("clerk", "COUNT").starts_with("OK groups=1 tagged=90 standing=90 ")
    load("manager", ["RIBBONS 2026-W40 black red"])
    expect outcome("manager", "RIBBONS 2026-W41 black") == "already_tagged"

    load("clerk", ["RECOUNT north 2026-W41 red 0"])
    load("manager", ["RIBBONS 2026-W41 black", "TAG north 2026-W41 black 90"])
  })
}

test "two clerks can't lose the same bunches at once" {
  with_plantation(() => {
    load("clerk", ["TAG north 2026-W41 red 100"])
    sign_in("other", clerk_token)
    loss = "LOSS north 2026-W41 red 60"
    outcomes = race_outcomes([("clerk", loss), ("other", loss)])
    expect outcomes.sorted() == ["OK", "too_few"]
  })
}
