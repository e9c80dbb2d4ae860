import tasks
import server/scenarios { power_loss, set_disk_fault, start }
import ./scenes {
  load, manager_token, outcome, race_outcomes, records, restart_on, rows, send, sign_in,
  with_red_white_antwerp_and_spare_blue,
}

with scenarios

const as_committed = "antwerp waiting 2027-01-08 200 9 98 160 200.00 0.00 2027-01-11 0 0"

test "an amendment replaces lost bunches, and changes nothing until it's committed" {
  with_red_white_antwerp_and_spare_blue(() => {
    amend = "AMEND antwerp 2027-01-08 200 9"
    expect send("manager", amend).ends_with(" kept=160 added=0 freed=0")
    load("clerk", ["LOSS north 2026-W41 red 20 antwerp"])
    saved = rows("manager", "ORDERS antwerp")
    expect send("manager", amend)
      == "OK max_age=98 orders=3 bunches=160 boxes=200.00 short=0.00 unread_days=94 "
        + "kept=140 added=20 freed=0"

    shown = rows("manager", "ORDERS")
    expect rows("manager", "ORDERS antwerp") == saved
    expect send("clerk", "COUNT").contains(" standing=110 assigned=140 ")
    load("manager", ["COMMIT antwerp"])
    expect rows("manager", "ORDERS antwerp") == shown
    expect send("clerk", "COUNT").ends_with(" standing=90 assigned=160 harvested=0 lost=20")
  })
}

test "a late ship's fruit that's too old is replaced, and is standing again" {
  with_red_white_antwerp_and_spare_blue(() => {
    restart_on("2027-01-12")
    expect outcome("manager", "AMEND antwerp 2027-01-08 200 9") == "past"
    expect send("manager", "AMEND antwerp 2027-01-12 200 9")
      .ends_with(" unread_days=92 kept=60 added=100 freed=100")
    expect rows("manager", "ORDERS") == [
      "2026-W42 blue north 92 1104.00 50 62.50 0 none",
      "2026-W43 white north 85 1020.00 110 137.50 0 none",
    ]

    load("manager", ["COMMIT antwerp"])
    expect rows("clerk", "SHIPMENTS")
      == ["antwerp waiting 2027-01-12 200 9 98 160 200.00 0.00 2027-01-18 0 0"]
    expect send("clerk", "COUNT color=red").contains(" standing=100 assigned=0 ")
    load("clerk", ["HARVEST antwerp 2027-01-12"])
    for terms in ["2027-01-12 200 9", "2027-01-08 200 21"] {
      expect outcome("manager", "AMEND antwerp {terms}") == "harvested"
    }
  })
}

test "a longer voyage has its own limit, and a short amendment can't be committed" {
  with_red_white_antwerp_and_spare_blue(() => {
    expect send("manager", "AMEND antwerp 2027-01-08 200 15")
      == "OK max_age=87 orders=1 bunches=120 boxes=150.00 short=50.00 unread_days=80 "
        + "kept=60 added=60 freed=100"
    expect outcome("manager", "COMMIT antwerp") == "short"
    expect rows("manager", "SHIPMENTS") == [as_committed]

    load("manager", ["AMEND antwerp 2027-01-08 150 15", "COMMIT antwerp"])
    expect rows("clerk", "SHIPMENTS")
      == ["antwerp waiting 2027-01-08 150 15 87 120 150.00 0.00 2027-01-14 0 0"]
  })
}

test "a shipment with no orders left can be amended to an earlier day, and keeps its slips" {
  with_red_white_antwerp_and_spare_blue(() => {
    loss = "LOSS north 2026-W41 red 100 antwerp slip=a1"
    load("clerk", [loss, "LOSS north 2026-W43 white 60 antwerp"])
    expect send("manager", "AMEND antwerp 2027-01-07 100 9").ends_with(" kept=0 added=80 freed=0")
    load("manager", ["COMMIT antwerp"])
    expect send("clerk", loss) == "OK repeated=yes"
    expect send("clerk", "COUNT").ends_with(" standing=30 assigned=80 harvested=0 lost=160")
  })
}

test "another manager's commit makes an amendment stale, and a loss of other fruit doesn't" {
  with_red_white_antwerp_and_spare_blue(() => {
    sign_in("other", manager_token)
    load("manager", ["AMEND antwerp 2027-01-08 100 9"])
    expect send("other", "AMEND antwerp 2027-01-09 200 9").ends_with(" added=0 freed=0")
    load("other", ["COMMIT antwerp"])
    for request in ["COMMIT antwerp", "OPEN c CHANGES", "OPEN c ORDERS", "OPEN c OUTLOOK 1"] {
      expect outcome("manager", request) == "stale"
    }

    load("manager", ["AMEND antwerp 2027-01-09 100 9"])
    load("clerk", ["LOSS north 2026-W43 white 1"])
    load("manager", ["COMMIT antwerp", "AMEND antwerp 2027-01-09 50 9"])
    load("other", ["CANCEL antwerp"])
    expect outcome("manager", "COMMIT antwerp") == "no_shipment"
  })
}

test "a commit is refused as the AMEND would be, or else if the old or new shipment would differ" {
  with_red_white_antwerp_and_spare_blue(() => {
    (change, reason) = each(
      ("LIMITS 10:98", "no_limit"),
      ("LIMITS 10:99 20:87", "stale"),
      ("LIMITS 10:98 20:86", "stale"),
      ("FIELD north 1.26", "stale"),
      ("LOSS north 2026-W41 red 1 antwerp", "stale"),
      ("LOSS north 2026-W43 white 1", "stale"),
      ("LOSS north 2026-W42 blue 1", "short"),
    )
    load("manager", ["AMEND antwerp 2027-01-08 200 15", change])
    expect outcome("manager", "COMMIT antwerp") == reason
  })
}

test "a refused AMEND ends the last draft, and closes its cursors" {
  with_red_white_antwerp_and_spare_blue(() => {
    last = each("DRAFT ghent 2027-01-08 10 9", "AMEND antwerp 2028-01-07 10 9")
    for (arguments, reason) in [
      ("antwerp", "syntax"),
      ("ghent 2027-01-06 0 21", "syntax"),
      ("ghent 2027-01-06 10 21", "no_shipment"),
      ("antwerp 2027-01-06 10 21", "past"),
      ("antwerp 2028-01-08 10 21", "too_far"),
      ("antwerp 2027-01-08 10 21", "no_limit"),
    ] {
      load("clerk", [last, "OPEN c ORDERS"])
      expect outcome("clerk", "AMEND {arguments}") == reason
      expect outcome("clerk", "FETCH c 1") == "no_cursor"
      expect outcome("clerk", "ROLLBACK") == "no_draft"
    }
  })
}

test "a clerk can amend but not commit, and ROLLBACK drops an amendment" {
  with_red_white_antwerp_and_spare_blue(() => {
    load("clerk", ["AMEND antwerp 2027-01-08 100 9"])
    expect outcome("clerk", "COMMIT antwerp") == "forbidden"
    load("manager", ["AMEND antwerp 2027-01-08 100 9", "ROLLBACK"])
    expect outcome("manager", "COMMIT antwerp") == "no_draft"
    expect rows("clerk", "SHIPMENTS") == [as_committed]
  })
}

test "when two amendments and a loss race, the shipment ends up whole" {
  with_red_white_antwerp_and_spare_blue(() => {
    sign_in("other", manager_token)
    load("manager", ["AMEND antwerp 2027-01-08 100 9"])
    load("other", ["AMEND antwerp 2027-01-09 50 9"])
    outcomes = race_outcomes([
      ("manager", "COMMIT antwerp"),
      ("other", "COMMIT antwerp"),
      ("clerk", "LOSS north 2026-W43 white 1 antwerp"),
    ])
    (terms, bunches) = match outcomes.join(" ")[..] {
      "OK stale too_few" => ("2027-01-08 100", 80)
      "stale OK too_few" => ("2027-01-09 50", 40)
      "stale stale OK" => ("2027-01-08 200", 159)
      else => panic("exactly one of {outcomes} should have won")
    }

    expect rows("clerk", "SHIPMENTS")[0].starts_with("antwerp waiting {terms} 9 98 {bunches} ")
    expect send("clerk", "COUNT").contains(" assigned={bunches} ")
  })
}

test "no other draft is offered the kept bunches while an amendment is being committed" {
  with_red_white_antwerp_and_spare_blue(() => {
    load("manager", ["AMEND antwerp 2027-01-08 100 9"])
    draft_all = "DRAFT ghent 2027-01-08 1000 9"
    (committed, offers) = simulate(
      only: [],
      () => tasks.all(
        () => outcome("manager", "COMMIT antwerp"),
        () => List.filled_by(3, _ => send("clerk", draft_all)),
      ),
    )

    // Of the 270 bunches, antwerp has 160 before and 80 after.
    expect committed == "OK"
    expect offers.all(offer => offer.contains(" bunches=110 ") or offer.contains(" bunches=190 "))
    expect send("clerk", draft_all).contains(" bunches=190 ")
  })
}

test "whatever fails, a shipment is all old or all new, and a confirmed amendment is kept" {
  set_time_limit(120s)
  with_red_white_antwerp_and_spare_blue(() => {
    before = records("clerk")
    load("manager", ["AMEND antwerp 2027-01-09 150 15"])
    reply = simulate(() => outcome("manager", "COMMIT antwerp"))

    power_loss()
    start([])
    sign_in("later", manager_token)
    after = records("later")
    if after == before {
      expect reply != "OK"
    } else {
      expect reply != "not_saved"
      expect after.shipments
        == ["antwerp waiting 2027-01-09 150 15 87 120 150.00 0.00 2027-01-14 0 0"]
      expect after.orders == ["2026-W43 white north 82 984.00 120 150.00 0 none"]
      expect after.history == [
        "2026-W41 red north 100 100 0 0 0",
        "2026-W42 blue north 50 50 0 0 0",
        "2026-W43 white north 120 0 120 0 0",
      ]
    }
  })
}

test "an amendment that couldn't be saved frees nothing, and can be committed later" {
  with_red_white_antwerp_and_spare_blue(() => {
    before = records("clerk")
    load("manager", ["AMEND antwerp 2027-01-08 100 9"])
    set_disk_fault(:full)
    expect outcome("manager", "COMMIT antwerp") == "not_saved"
    expect records("clerk") == before
    set_disk_fault(:ok)
    load("manager", ["COMMIT antwerp"])
  })
}
