import server/scenarios
import ./scenes {
  load, manager_token, outcome, race_outcomes, restart_on, rows, send, set_clock, sign_in,
  with_fruit, with_red_blue_antwerp_and_young_red, with_red_white_antwerp, with_server,
}

with scenarios

test "a commit saves the draft's orders, and a cancel frees their bunches" {
  with_fruit(() => {
    load("manager", ["DRAFT first 2027-01-07 150 10"])
    shown = rows("manager", "ORDERS")
    expect outcome("manager", "COMMIT second") == "no_draft"
    load("manager", ["COMMIT first"])
    expect outcome("manager", "COMMIT first") == "no_draft"
    expect rows("clerk", "ORDERS first") == shown
    expect rows("clerk", "SHIPMENTS")
      == ["first waiting 2027-01-07 150 10 98 125 150.00 0.00 2027-01-11 0 0"]
    expect outcome("clerk", "LOSS north 2026-W41 red 1") == "too_few"
    expect outcome("clerk", "RECOUNT north 2026-W41 red 0") == "already_used"

    expect outcome("manager", "DRAFT first 2027-01-07 10 10") == "shipment_exists"
    load("manager", ["DRAFT second 2027-01-07 30 10"])
    expect rows("manager", "ORDERS") == [
      "2026-W41 red south 94 1128.00 25 25.00 0 none",
      "2026-W42 blue north 87 1044.00 4 5.00 0 none",
    ]

    load("manager", ["CANCEL first"])
    expect send("clerk", "COUNT").contains(" standing=650 assigned=0 ")
    expect outcome("manager", "CANCEL first") == "no_shipment"

    // Older fruit is free again.
    expect outcome("manager", "COMMIT second") == "stale"
  })
}

test "a short draft can't be committed, and nor can yesterday's" {
  with_fruit(() => {
    load("manager", ["DRAFT ship 2027-01-07 226 20"])
    expect outcome("manager", "COMMIT ship") == "short"

    load("manager", ["DRAFT ship 2027-01-07 225 20"])
    set_clock("2027-01-08T00:00:00Z")
    expect outcome("manager", "COMMIT ship") == "past"
  })
}

test "a new age limit reaches drafts and committed shipments" {
  with_fruit(() => {
    load("manager", ["DRAFT ship 2027-01-07 10 10", "LIMITS 10:93"])
    expect outcome("manager", "COMMIT ship") == "stale"

    load("manager", ["DRAFT ship 2027-01-07 10 10", "COMMIT ship"])
    expect outcome("manager", "LIMITS 10:86") == "too_old"
    expect outcome("manager", "LIMITS 9:98") == "no_limit"
    load("manager", ["LIMITS 10:87"])
    expect rows("clerk", "SHIPMENTS")
      == ["ship waiting 2027-01-07 10 10 87 8 10.00 0.00 2027-01-07 0 0"]
  })
}

test "when managers and a clerk want the same bunches at once, only one gets them" {
  with_fruit(() => {
    sign_in("other", manager_token)
    load("manager", ["DRAFT a 2027-01-07 100 10"])
    load("other", ["DRAFT b 2027-01-07 100 10"])
    outcomes = race_outcomes([
      ("manager", "COMMIT a"),
      ("other", "COMMIT b"),
      ("clerk", "LOSS north 2026-W41 red 80"),
    ])
    expect outcomes.sorted() == ["OK", "stale", "stale"]
      or outcomes.sorted() == ["OK", "stale", "too_few"]
    expect send("clerk", "COUNT field=north color=red").contains(" standing=120 ")
  })
}

test "a loss of assigned bunches leaves their shipment short" {
  with_fruit(() => {
    load("manager", ["DRAFT ship 2027-01-07 150 10", "COMMIT ship"])
    expect outcome("clerk", "LOSS south 2026-W41 red 26 ship") == "too_few"
    expect outcome("clerk", "LOSS north 2026-W45 red 1 ship") == "too_few"
    load("clerk", ["LOSS south 2026-W41 red 25 ship", "LOSS north 2026-W41 red 4 ship"])

    expect rows("clerk", "ORDERS ship") == ["2026-W41 red north 94 1128.00 96 120.00 1 none"]
    expect rows("clerk", "SHIPMENTS")
      == ["ship waiting 2027-01-07 150 10 98 96 120.00 30.00 2027-01-11 0 0"]
    expect send("clerk", "COUNT")
      .ends_with("tagged=650 standing=525 assigned=96 harvested=0 lost=29")
  })
}

test "a harvest is final, and later limits don't apply to it" {
  with_fruit(() => {
    load("manager", ["DRAFT ship 2027-01-07 150 10", "COMMIT ship"])
    load("clerk", ["HARVEST ship 2027-01-07"])
    for request in ["HARVEST ship 2027-01-07", "CANCEL ship", "LOSS north 2026-W41 red 1 ship"] {
      expect outcome("manager", request) == "harvested"
    }

    load("manager", ["LIMITS 5:80"])
    expect send("clerk", "COUNT").ends_with("standing=525 assigned=0 harvested=125 lost=0")
  })
}

test "harvested bunches stay harvested, and a later loss comes out of those still standing" {
  with_red_blue_antwerp_and_young_red(() => {
    restart_on("2027-01-08")
    load("clerk", ["HARVEST antwerp 2027-01-08 120"])
    expect outcome("clerk", "LOSS north 2026-W41 red 4") == "too_few"
    expect send("clerk", "LOSS north 2026-W42 blue 4") == "OK"
    expect send("clerk", "COUNT")
      == "OK groups=3 tagged=330 standing=206 assigned=0 harvested=120 lost=4"
  })
}

test "a late cut has to be within the age limit" {
  with_fruit(() => {
    load("manager", ["DRAFT ship 2027-01-08 150 10", "COMMIT ship"])
    expect outcome("clerk", "HARVEST ship 2027-01-07") == "too_early"
    expect outcome("clerk", "HARVEST ship 2027-01-08") == "future"

    set_clock("2027-01-20T12:00:00Z")
    expect outcome("clerk", "HARVEST ship 2027-01-12") == "too_old"
    load("clerk", ["HARVEST ship 2027-01-11"])
    expect rows("clerk", "SHIPMENTS")
      == ["ship harvested 2027-01-11 150 10 98 125 150.00 0.00 - 0 0"]
  })
}

test "shipments can be listed from a cutting day on" {
  with_fruit(() => {
    load("manager", ["DRAFT a 2027-01-07 5 10", "COMMIT a", "DRAFT b 2027-01-08 5 10", "COMMIT b"])
    expect rows("clerk", "SHIPMENTS 2027-01-08")
      == ["b waiting 2027-01-08 5 10 98 4 5.00 0.00 2027-01-11 0 0"]
  })
}

test "later yields, temperatures and targets don't change a committed shipment" {
  with_fruit(() => {
    load("manager", ["DRAFT ship 2027-01-07 10 10", "COMMIT ship"])
    load("manager", ["FIELD north 2", "TEMP 2027-01-06 5 9", "MATURITY 14 2000 26"])
    expect rows("clerk", "ORDERS ship") == ["2026-W41 red north 94 1116.00 8 10.00 1 immature"]
    load("clerk", ["HARVEST ship 2027-01-07"])
  })
}

test "an overdue shipment's orders show its fruit as it is today, until it's harvested" {
  with_red_white_antwerp(() => {
    expect rows("clerk", "ORDERS antwerp") == [
      "2026-W41 red north 95 1140.00 100 125.00 0 none",
      "2026-W43 white north 81 972.00 60 75.00 0 none",
    ]

    expect rows("clerk", "SHIPMENTS")
      == ["antwerp waiting 2027-01-08 200 9 98 160 200.00 0.00 2027-01-11 0 0"]

    restart_on("2027-01-11")
    on_last_day = rows("clerk", "ORDERS antwerp")
    expect on_last_day == [
      "2026-W41 red north 98 1176.00 100 125.00 0 none",
      "2026-W43 white north 84 1008.00 60 75.00 0 none",
    ]

    restart_on("2027-01-12")
    expect rows("clerk", "ORDERS antwerp") == [
      "2026-W41 red north 99 1188.00 100 125.00 0 too_old",
      "2026-W43 white north 85 1020.00 60 75.00 0 none",
    ]

    expect rows("clerk", "SHIPMENTS")[0].ends_with(" 2027-01-11 100 0")
    expect outcome("clerk", "HARVEST antwerp 2027-01-12") == "too_old"
    load("clerk", ["HARVEST antwerp 2027-01-11"])
    expect rows("clerk", "ORDERS antwerp") == on_last_day
    expect rows("clerk", "SHIPMENTS")[0].ends_with(" - 0 0")
  })
}

test "fruit that a cold spell leaves immature has a warning, and may still be harvested" {
  with_red_white_antwerp(() => {
    for day in 1..=6 { load("clerk", ["TEMP 2027-01-0{day} 10 18"]) }

    expect rows("clerk", "ORDERS antwerp")[1] == "2026-W43 white north 81 900.00 60 75.00 0 none"

    load("clerk", ["TEMP 2027-01-07 10 18"])
    expect rows("clerk", "ORDERS antwerp")[1]
      == "2026-W43 white north 81 888.00 60 75.00 0 immature"
    expect rows("clerk", "SHIPMENTS")[0].ends_with(" 2027-01-11 0 60")

    restart_on("2027-01-09")
    expect rows("clerk", "ORDERS antwerp")[1] == "2026-W43 white north 82 900.00 60 75.00 0 none"
    load("clerk", ["HARVEST antwerp 2027-01-08"])
    expect rows("clerk", "ORDERS antwerp")[1] == "2026-W43 white north 81 888.00 60 75.00 0 none"
  })
}

test "fruit that's both too old and immature only counts as too old" {
  with_red_white_antwerp(() => {
    restart_on("2027-01-12")
    load("manager", ["MATURITY 14 1200 26"])
    expect rows("clerk", "ORDERS antwerp") == [
      "2026-W41 red north 99 1188.00 100 125.00 0 too_old",
      "2026-W43 white north 85 1020.00 60 75.00 0 immature",
    ]

    expect rows("clerk", "SHIPMENTS")[0].ends_with(" 2027-01-11 100 60")
    expect send("clerk", "OPEN a ORDERS antwerp").ends_with(",lookalikes,warning")
    expect send("clerk", "OPEN b SHIPMENTS").ends_with(",short,cut_by,too_old,immature")
  })
}

test "a shipment's last day and warnings are for the orders that it has left" {
  with_red_white_antwerp(() => {
    restart_on("2027-01-12")
    load("clerk", ["LOSS north 2026-W41 red 100 antwerp"])
    expect rows("clerk", "SHIPMENTS")[0].ends_with(" 2027-01-25 0 0")
    restart_on("2099-12-31")
    expect rows("clerk", "SHIPMENTS")[0].ends_with(" 2027-01-25 60 0")
    load("clerk", ["LOSS north 2026-W43 white 60 antwerp"])
    expect rows("clerk", "SHIPMENTS") == ["antwerp waiting 2027-01-08 200 9 98 0 0.00 200.00 - 0 0"]
    expect rows("clerk", "ORDERS antwerp").is_empty()
  })
}

// ## Harvests that give the number cut

test "a harvest with a number is refused if an amendment has changed the orders' total" {
  with_red_blue_antwerp_and_young_red(() => {
    restart_on("2027-01-08")
    load("manager", ["AMEND antwerp 2027-01-08 100 9", "COMMIT antwerp"])
    for count in [120, 0] {
      expect send("clerk", "HARVEST antwerp 2027-01-08 {count}")
        == "ERR wrong_count that shipment's orders add up to 80"
    }

    expect outcome("clerk", "HARVEST antwerp 2027-01-07 120") == "too_early"
    expect outcome("clerk", "HARVEST antwerp 2027-01-08 many") == "syntax"

    load("manager", ["AMEND antwerp 2027-01-08 150 9", "COMMIT antwerp"])
    expect send("clerk", "HARVEST antwerp 2027-01-08 120") == "OK"
    expect send("clerk", "COUNT").contains(" harvested=120 ")
    expect send("clerk", "HELP").contains("\nHARVEST shipment date [bunches]\n")
  })
}

test "wrong_count comes after every other refusal, and a shipment with no orders has 0" {
  with_red_blue_antwerp_and_young_red(() => {
    restart_on("2027-01-12")
    for (arguments, reason) in [
      ("ghent 2027-01-08 -1", "syntax"),
      ("antwerp 2027-01-08 120 120", "syntax"),
      ("ghent 2027-01-08 1", "no_shipment"),
      ("antwerp 2027-01-13 1", "future"),
      ("antwerp 2027-01-12 1", "too_old"),
      ("antwerp 2027-01-11 1", "wrong_count"),
    ] {
      expect (arguments, outcome("clerk", "HARVEST {arguments}")) == (arguments, reason)
    }

    load("clerk", ["LOSS north red 100 antwerp", "LOSS north blue 20 antwerp"])
    load("clerk", ["HARVEST antwerp 2027-01-12 0"])
    expect outcome("clerk", "HARVEST antwerp 2027-01-12 1") == "harvested"
  })
}

test "a harvest may give the most bunches that a shipment can have" {
  with_server(() => {
    load("manager", ["RIBBONS 2026-W01 red", "LIMITS 10:365", "MATURITY 14 1 26"])
    for field in 0..20 {
      load("manager", ["FIELD f{field} 0.01"])
      for week in 4..=53 {
        load("clerk", ["TAG f{field} 2026-W{week.zero_pad(2)} red 10000000"])
      }
    }

    load("manager", ["DRAFT ship 2027-01-07 100000000 9", "COMMIT ship"])
    expect outcome("clerk", "HARVEST ship 2027-01-07 9999999999") == "wrong_count"
    load("clerk", ["HARVEST ship 2027-01-07 10000000000"])
    expect send("clerk", "COUNT").contains(" harvested=10000000000 ")
  })
}

test "when a harvest races with an amendment, it records its number or nothing" {
  with_red_blue_antwerp_and_young_red(() => {
    restart_on("2027-01-08")
    load("manager", ["AMEND antwerp 2027-01-08 100 9"])
    outcomes =
      race_outcomes([("manager", "COMMIT antwerp"), ("clerk", "HARVEST antwerp 2027-01-08 120")])
    if outcomes[0] == "OK" {
      expect outcomes[1] == "wrong_count"
      expect send("clerk", "COUNT").contains(" assigned=80 harvested=0 ")
    } else {
      expect outcomes == ["harvested", "OK"]
      expect send("clerk", "COUNT").contains(" assigned=0 harvested=120 ")
    }
  })
}
