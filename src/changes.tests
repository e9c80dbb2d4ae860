import server/scenarios
import ./scenes { load, outcome, restart_on, rows, send, with_red_white_antwerp_and_spare_blue }

with scenarios

const same_terms = "AMEND antwerp 2027-01-08 200 9"

test "CHANGES lists just the groups whose number of bunches changes" {
  with_red_white_antwerp_and_spare_blue(() => {
    load("clerk", [same_terms])
    expect send("clerk", "OPEN c CHANGES")
      == "OK total=0 columns=week,color,field,before,after,reason"
    load("clerk", ["LOSS north 2026-W41 red 20 antwerp", same_terms])
    expect rows("clerk", "CHANGES") == ["2026-W42 blue north 0 20 added"]
  })
}

test "a late ship's oldest fruit is too old" {
  with_red_white_antwerp_and_spare_blue(() => {
    restart_on("2027-01-12")
    load("clerk", ["AMEND antwerp 2027-01-12 200 9"])
    expect rows("clerk", "CHANGES") == [
      "2026-W41 red north 100 0 too_old",
      "2026-W42 blue north 0 50 added",
      "2026-W43 white north 60 110 added",
    ]
  })
}

test "a smaller order leaves a surplus" {
  with_red_white_antwerp_and_spare_blue(() => {
    expect send("clerk", "AMEND antwerp 2027-01-08 100 9").ends_with(" kept=80 added=0 freed=80")
    expect rows("clerk", "CHANGES")
      == ["2026-W41 red north 100 80 surplus", "2026-W43 white north 60 0 surplus"]
  })
}

test "an amendment goes by the current target and yield" {
  with_red_white_antwerp_and_spare_blue(() => {
    load("manager", ["MATURITY 14 1000 26", "FIELD north 1.5"])
    reply = send("manager", same_terms)
    expect reply.contains(" bunches=134 boxes=201.00 ")
    expect reply.ends_with(" kept=100 added=34 freed=60")
    expect rows("manager", "CHANGES")
      == ["2026-W42 blue north 0 34 added", "2026-W43 white north 60 0 immature"]
  })
}

test "a heavier bunch displaces a later one, and amending again moves nothing" {
  with_red_white_antwerp_and_spare_blue(() => {
    amend = "AMEND antwerp 2027-01-08 201 9"
    load("manager", ["FIELD east 3", "TAG east 2026-W42 blue 10"])
    expect send("manager", amend).contains(" boxes=201.75 ")
    expect rows("manager", "CHANGES")
      == ["2026-W42 blue east 0 1 added", "2026-W43 white north 60 59 surplus"]
    load("manager", ["COMMIT antwerp"])
    expect send("manager", amend).ends_with(" kept=160 added=0 freed=0")
  })
}

test "a reason is the first that applies when the cursor is opened" {
  with_red_white_antwerp_and_spare_blue(() => {
    load("manager", ["AMEND antwerp 2027-01-08 125 9", "MATURITY 14 1000 26"])
    expect rows("manager", "CHANGES") == ["2026-W43 white north 60 0 immature"]

    // Nothing is mature now, and the red bunches are 98 days old on the 11th.
    load("manager", ["MATURITY 14 2000 26"])
    for (date, reason) in [("2027-01-11", "immature"), ("2027-01-12", "too_old")] {
      load("manager", ["AMEND antwerp {date} 200 9"])
      expect rows("manager", "CHANGES")[0] == "2026-W41 red north 100 0 {reason}"
    }
  })
}

test "if the date is set back, fruit from after the new cutting day is immature" {
  with_red_white_antwerp_and_spare_blue(() => {
    restart_on("2026-10-12")
    load("clerk", ["AMEND antwerp 2026-10-12 200 9"])
    expect rows("clerk", "CHANGES")
      == ["2026-W41 red north 100 0 immature", "2026-W43 white north 60 0 immature"]
    expect rows("clerk", "OUTLOOK 1") == ["2026-10-12 0.00 0.00 0.00 0.00"]
  })
}

test "all of an ordinary draft is added, and its CHANGES end with it" {
  with_red_white_antwerp_and_spare_blue(() => {
    load("clerk", ["DRAFT ghent 2027-01-08 10 9", "OPEN c CHANGES"])
    expect rows("clerk", "CHANGES") == ["2026-W42 blue north 0 8 added"]
    expect outcome("clerk", "AMEND ghent 2027-01-08 10 9") == "no_shipment"
    expect outcome("clerk", "FETCH c 1") == "no_cursor"
    expect outcome("clerk", "OPEN c CHANGES") == "no_draft"
  })
}

test "HELP tells a clerk of AMEND and CHANGES" {
  with_red_white_antwerp_and_spare_blue(() => {
    help = send("clerk", "HELP")
    expect help.contains("\nAMEND shipment cutting-date boxes voyage-days\n")
    expect help.contains(" CHANGES, ")
    expect help.starts_with("OK rows={help.lines().size - 1}\n")
  })
}
