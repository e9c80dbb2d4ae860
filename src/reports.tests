import tasks
import server/scenarios { kill, power_loss, set_disk_fault, start }
import ./scenes {
  clerk_token, load, outcome, race, race_outcomes, records, Records, restart_on, rows, send,
  sign_in, with_red_blue_antwerp_and_east_field, with_red_blue_antwerp_and_young_red,
  with_red_white_antwerp,
}

with scenarios

const loss = "LOSS north 2026-W43 white 4 slip=a1"

test "a loss that's sent again with its slip counts once" {
  with_red_white_antwerp(() => {
    expect send("clerk", loss) == "OK"
    expect send("clerk", loss) == "OK repeated=yes"

    start(["TOKENS=ana:{scenes.manager_token},rosa:another-token-for-tests"])
    sign_in("rosa", "another-token-for-tests")
    expect send("rosa", loss) == "OK repeated=yes"
    for other in [
      "LOSS north 2026-W43 white 5",
      "LOSS north 2026-W43 white 4 antwerp",
      "FOUND north 2026-W43 white 4",
    ] {
      expect outcome("rosa", "{other} slip=a1") == "slip_used"
    }

    expect send("rosa", "COUNT")
      == "OK groups=2 tagged=220 standing=56 assigned=160 harvested=0 lost=4"
  })
}

test "a refused request doesn't use its slip up" {
  with_red_white_antwerp(() => {
    expect outcome("clerk", "LOSS north 2026-W43 white 61 slip=a2") == "too_few"
    for reply in ["OK", "OK repeated=yes"] {
      expect send("clerk", "LOSS north 2026-W43 white 6 slip=a2") == reply
      expect send("clerk", "FOUND north 2026-W43 white 6 slip=a3") == reply
    }

    expect send("clerk", "COUNT").ends_with(" lost=0")
  })
}

test "a slip outlasts its shipment and its group" {
  with_red_white_antwerp(() => {
    assigned_loss = "LOSS north 2026-W41 red 100 antwerp slip=a4"
    expect send("clerk", assigned_loss) == "OK"
    expect rows("clerk", "SHIPMENTS")[0].ends_with(" 60 75.00 125.00 2027-01-25 0 0")
    load("manager", ["CANCEL antwerp"])
    expect send("clerk", assigned_loss) == "OK repeated=yes"
    expect send("clerk", "COUNT").ends_with(" lost=100")

    load("clerk", [loss, "FOUND north 2026-W43 white 4", "RECOUNT north 2026-W43 white 0"])
    expect send("clerk", loss) == "OK repeated=yes"
    expect outcome("clerk", "LOSS west 2026-W43 black 4 nowhere slip=a1") == "slip_used"
  })
}

test "a slip is one name at the end of a LOSS or a FOUND, as HELP shows" {
  with_red_white_antwerp(() => {
    load("clerk", [loss])
    for request in [
      "LOSS north 2026-W43 white 4 slip=",
      "LOSS north 2026-W43 white 4 slip=A1",
      "LOSS north 2026-W43 white 4 slip={"a".repeat(33)}",
      "LOSS north 2026-W43 white 4 slip=a1 antwerp",
      "LOSS north 2026-W43 white 4 slip=a1 slip=a1",
      "LOSS north 2026-W43 white 0 slip=a1",
      "LOSS slip=a1",
      "FOUND north 2026-W43 white 4 antwerp ghent slip=a1",
      "TAG north 2026-W42 blue 4 slip=a1",
    ] {
      expect (request, outcome("clerk", request)) == (request, "syntax")
    }

    help = send("clerk", "HELP")
    expect help.contains("\nLOSS field [week] color bunches [shipment] [slip=name]\n")
    expect help.contains("\nFOUND field week color bunches [shipment] [slip=name]\n")
  })
}

test "when a slip is sent on several connections at once, one request uses it" {
  with_red_white_antwerp(() => {
    sign_in("other", clerk_token)
    replies =
      race([("clerk", loss), ("manager", loss), ("other", "LOSS north 2026-W43 white 5 slip=a1")])
    is_refused = replies.map(reply => reply.starts_with("ERR slip_used "))
    if replies[2] == "OK" {
      expect is_refused[0] and is_refused[1] and send("clerk", "COUNT").ends_with(" lost=5")
    } else {
      expect replies[..2].sorted() == ["OK", "OK repeated=yes"]
      expect is_refused[2] and send("clerk", "COUNT").ends_with(" lost=4")
    }
  })
}

// Cuts the power, and expects the loss to count once: already if it was confirmed, or else as soon
// as it's sent again.
fn expect_one_loss_after_power_cut(is_confirmed: Bool, request: Str = loss, reply: Str = "OK") {
  power_loss()
  set_disk_fault(:ok)
  start([])
  sign_in("last", clerk_token)
  is_counted = send("last", "COUNT").ends_with(" lost=4")
  expect is_counted or not is_confirmed
  expect send("last", request) == if is_counted { "OK repeated=yes" } else { reply }
  expect send("last", "COUNT").ends_with(" lost=4")
}

test "whatever fails, a slip counts once at most, and exactly once after any OK" {
  set_time_limit(120s)
  with_red_white_antwerp(() => {
    var outcomes = simulate(() => tasks.map(["clerk", "manager"], who => outcome(who, loss)))
    if not outcomes.has("OK") {
      sign_in("later", clerk_token)
      outcomes.push(outcome("later", loss))
    }

    expect_one_loss_after_power_cut(outcomes.has("OK"))
  })
}

test "a repeat isn't confirmed while the first request is waiting for the disk" {
  with_red_white_antwerp(() => {
    set_disk_fault(:slow(25s))
    expect outcome("clerk", loss) == "no reply"
    expect outcome("manager", loss) == "no reply"
    expect_one_loss_after_power_cut(false)
  })
}

test "a slip that's confirmed after maybe_saved and a restart is really on the disk" {
  with_red_white_antwerp(() => {
    set_disk_fault(:error)
    expect outcome("clerk", loss) == "maybe_saved"
    expect outcome("manager", loss) != "OK"

    kill()
    set_disk_fault(:ok)
    start([])
    sign_in("later", clerk_token)
    expect outcome("later", loss) == "OK"
    expect_one_loss_after_power_cut(true)
  })
}

// ## Losses that leave their week out

// Expects each request to be refused for one reason, and to leave the records alone.
fn expect_refused(reason: Str, requests: [Str]) {
  before = records("clerk")
  for request in requests {
    expect (request, outcome("clerk", request)) == (request, reason)
  }

  expect records("clerk") == before
}

test "a loss of standing bunches may leave its week out, and no other write may" {
  with_red_blue_antwerp_and_east_field(() => {
    expect send("clerk", "LOSS north blue 4") == "OK week=2026-W42"
    expect send("clerk", "COUNT")
      == "OK groups=3 tagged=250 standing=126 assigned=120 harvested=0 lost=4"
    expect send("clerk", "LOSS north 2026-W42 blue 1") == "OK"
    expect_refused("syntax", ["FOUND north blue 5", "TAG east blue 5", "RECOUNT north blue 130"])
    expect send("clerk", "FOUND north 2026-W42 blue 5") == "OK"
  })
}

test "a loss by color only takes assigned bunches if it names their shipment" {
  with_red_blue_antwerp_and_east_field(() => {
    expect_refused("too_few", ["LOSS north red 1"])
    expect send("clerk", "LOSS north red 20 antwerp") == "OK week=2026-W41"
    expect rows("clerk", "SHIPMENTS")
      == ["antwerp waiting 2027-01-08 150 9 98 100 125.00 25.00 2027-01-11 0 0"]
  })
}

test "a loss by color that finds no bunches is refused" {
  with_red_blue_antwerp_and_east_field(() => {
    expect_refused("no_group", [
      "LOSS north white 1",
      "LOSS west red 1",
      "LOSS east white 1 antwerp",
    ])
    expect_refused("no_shipment", ["LOSS north white 1 ghent"])
    expect send("clerk", "COUNT").ends_with(" lost=0")

    expect send("clerk", "LOSS north white 1")
      == "ERR no_group that field has no bunches of that color on the plants, or none in that shipment"
    expect send("clerk", "LOSS north 2026-W43 white 1")
      == "ERR no_group nothing was tagged in that field in that week"
  })
}

test "a loss by color with a bad number or form is refused" {
  with_red_blue_antwerp_and_east_field(() => {
    expect_refused("too_few", ["LOSS north blue 101", "LOSS north blue 21 antwerp"])
    expect_refused("syntax", [
      "LOSS north blue 0",
      "LOSS north blue",
      "LOSS north 2026-W42 4",
      "LOSS north 2026-W42 4 antwerp",
      "LOSS north blue 10000001",
      "LOSS north blue 4 antwerp ghent",
      "LOSS north blue 4 slip=a1 antwerp",
      "LOSS north blue 4 slip=",
    ])
    for week in ["2026-w42", "2026-W99", "42"] {
      expect send("clerk", "LOSS north {week} blue 4")
        == "ERR syntax expected a week, such as 2027-W01"
    }

    expect send("clerk", "LOSS north blue 100") == "OK week=2026-W42"
  })
}

test "a color or a shipment may have a number for its name" {
  with_red_blue_antwerp_and_east_field(() => {
    load("manager", ["RIBBONS 2026-W44 7", "TAG north 2026-W44 7 50"])
    load("manager", [
      "DRAFT 5 2027-01-15 130 9",
      "COMMIT 5",
      "AMEND 5 2027-01-15 200 9",
      "COMMIT 5",
    ])
    expect send("clerk", "LOSS north 7 1") == "OK week=2026-W44"
    expect send("clerk", "LOSS north 7 2 5") == "OK week=2026-W44"
    expect send("clerk", "LOSS north 2026-W44 7 5") == "OK"
    expect rows("clerk", "HISTORY color=7") == ["2026-W44 7 north 50 20 22 0 8"]
  })
}

test "with a slip, a line with a week and a line without one are different requests" {
  with_red_blue_antwerp_and_east_field(() => {
    expect_refused("too_few", ["LOSS east white 31 slip=luis-1"])
    expect send("clerk", "LOSS east white 3 slip=luis-1") == "OK week=2026-W43"
    expect send("clerk", "LOSS north 2026-W42 blue 3 slip=luis-2") == "OK"

    restart_on("2027-01-07")
    expect send("clerk", "LOSS east white 3 slip=luis-1") == "OK repeated=yes"
    expect_refused("slip_used", [
      "LOSS east 2026-W43 white 3 slip=luis-1",
      "LOSS east white 4 slip=luis-1",
      "LOSS west white 3 slip=luis-1",
      "LOSS east black 3 slip=luis-1",
      "LOSS east white 3 ghent slip=luis-1",
      "LOSS north blue 3 slip=luis-2",
    ])
    expect rows("clerk", "HISTORY field=east") == ["2026-W43 white east 30 27 0 0 3"]
  })
}

test "a loss by color doesn't find bunches that have been cut" {
  with_red_blue_antwerp_and_east_field(() => {
    restart_on("2027-01-08")
    load("clerk", ["HARVEST antwerp 2027-01-08"])
    expect_refused("no_group", ["LOSS north red 1"])
    expect_refused("harvested", ["LOSS north blue 1 antwerp", "LOSS north white 1 antwerp"])
    expect send("clerk", "LOSS north blue 1") == "OK week=2026-W42"
  })
}

test "a week that was cut makes a loss by color ambiguous, through the seventh day after" {
  with_red_blue_antwerp_and_young_red(() => {
    restart_on("2027-01-08")
    load("clerk", ["HARVEST antwerp 2027-01-08"])
    expect send("clerk", "LOSS north red 4")
      == "ERR ambiguous give the week, which could be 2026-W41 or 2026-W45"
    expect send("clerk", "LOSS north blue 1") == "OK week=2026-W42"
    expect send("clerk", "LOSS north 2026-W45 red 1") == "OK"

    restart_on("2027-01-15")
    expect_refused("ambiguous", ["LOSS north red 4"])
    restart_on("2027-01-16")
    expect send("clerk", "LOSS north red 4") == "OK week=2026-W45"
  })
}

test "a week that was cut only counts in its own field, and while that color is on the plants" {
  with_red_blue_antwerp_and_young_red(() => {
    load("manager", ["FIELD east 1.5", "TAG east 2026-W45 red 10"])
    restart_on("2027-01-08")
    load("clerk", ["HARVEST antwerp 2027-01-08"])
    expect send("clerk", "LOSS east red 1") == "OK week=2026-W45"
    load("clerk", ["LOSS north 2026-W45 red 110"])
    expect_refused("no_group", ["LOSS north red 1"])
  })
}

test "a cut counts from its harvest's date, even one that's still to come, but not for a shipment" {
  with_red_blue_antwerp_and_young_red(() => {
    load("manager", ["DRAFT ghent 2027-01-20 10 9", "COMMIT ghent"])
    restart_on("2027-01-18")
    load("clerk", ["HARVEST antwerp 2027-01-11"])
    expect_refused("ambiguous", ["LOSS north red 4"])
    expect send("clerk", "LOSS north red 4 ghent") == "OK week=2026-W45"

    restart_on("2027-01-19")
    expect send("clerk", "LOSS north red 4 slip=a1") == "OK week=2026-W45"
    restart_on("2026-12-01")
    expect_refused("ambiguous", ["LOSS north red 4"])
    expect send("clerk", "LOSS north red 4 slip=a1") == "OK repeated=yes"
  })
}

test "a week that was cut for two shipments is one week" {
  with_red_blue_antwerp_and_young_red(() => {
    load("manager", ["DRAFT ghent 2027-01-08 25 9", "COMMIT ghent"])
    restart_on("2027-01-08")
    load("clerk", ["HARVEST antwerp 2027-01-08 120", "HARVEST ghent 2027-01-08 20"])
    expect send("clerk", "LOSS north blue 1") == "OK week=2026-W42"

    load("clerk", ["TAG north 2026-W50 blue 5", "TAG north 2026-W46 blue 5"])
    expect send("clerk", "LOSS north blue 1")
      == "ERR ambiguous give the week, which could be 2026-W42 or 2026-W46 or 2026-W50"
  })
}

test "an order that was emptied before its harvest wasn't just cut" {
  with_red_blue_antwerp_and_young_red(() => {
    load("clerk", ["LOSS north red 100 antwerp"])
    restart_on("2027-01-08")
    load("clerk", ["HARVEST antwerp 2027-01-08 20"])
    expect send("clerk", "LOSS north red 1") == "OK week=2026-W45"
    expect send("clerk", "FOUND north 2026-W41 red 100") == "OK"
    expect send("clerk", "COUNT color=red")
      == "OK groups=2 tagged=210 standing=209 assigned=0 harvested=0 lost=1"
  })
}

test "a loss by color that races with a harvest is ambiguous, whichever comes first" {
  with_red_blue_antwerp_and_young_red(() => {
    restart_on("2027-01-08")
    outcomes =
      race_outcomes([("clerk", "LOSS north red 4"), ("manager", "HARVEST antwerp 2027-01-08")])
    expect outcomes == ["ambiguous", "OK"]
  })
}

test "a loss by color never chooses between weeks, even if only one has enough bunches standing" {
  with_red_blue_antwerp_and_east_field(() => {
    load("clerk", ["TAG north 2026-W45 red 10", "TAG north 2026-W46 blue 5"])
    expect_refused("ambiguous", [
      "LOSS north blue 1",
      "LOSS north blue 6",
      "LOSS north blue 500",
      "LOSS north red 1 slip=a1",
    ])
    expect send("clerk", "LOSS north red 1")
      == "ERR ambiguous give the week, which could be 2026-W41 or 2026-W45"
    expect send("clerk", "LOSS north 2026-W45 red 1 slip=a1") == "OK"

    // The shipment has only one week of red, and once that's gone, so does the field.
    expect send("clerk", "LOSS north red 100 antwerp") == "OK week=2026-W41"
    expect_refused("no_group", ["LOSS north red 1 antwerp"])
    expect send("clerk", "LOSS north red 1") == "OK week=2026-W45"
  })
}

test "a loss by color never chooses between two of a shipment's orders" {
  with_red_blue_antwerp_and_east_field(() => {
    load("manager", ["MATURITY 14 600 26", "TAG north 2026-W45 red 10"])
    load("manager", ["AMEND antwerp 2027-01-08 325 9", "COMMIT antwerp"])
    expect_refused("ambiguous", ["LOSS north red 1 antwerp", "LOSS north red 50 antwerp"])
    expect send("clerk", "LOSS north red 1 antwerp").ends_with(" 2026-W41 or 2026-W45")
    expect send("clerk", "LOSS north blue 1 antwerp") == "OK week=2026-W42"
  })
}

test "a resent loss by color is a repeat, whichever weeks it would now find" {
  with_red_blue_antwerp_and_east_field(() => {
    request = "LOSS east white 30 slip=a1"
    expect send("clerk", request) == "OK week=2026-W43"
    expect send("clerk", request) == "OK repeated=yes"
    for week in ["2026-W47", "2026-W51"] {
      load("clerk", ["TAG east {week} white 40"])
      expect send("clerk", request) == "OK repeated=yes"
    }

    assigned_loss = "LOSS north red 2 antwerp slip=a2"
    load("manager", [assigned_loss, "CANCEL antwerp"])
    expect send("clerk", assigned_loss) == "OK repeated=yes"
    expect send("clerk", "COUNT").ends_with(" lost=32")
  })
}

test "a loss by color that races with a second week's TAG comes out of the first, or is refused" {
  with_red_blue_antwerp_and_east_field(() => {
    sign_in("other", clerk_token)
    replies = race([
      ("clerk", "LOSS east white 30 slip=a1"),
      ("manager", "LOSS east white 30 slip=a1"),
      ("other", "TAG east 2026-W47 white 40"),
    ])
    history = rows("clerk", "HISTORY field=east")
    expect history[1] == "2026-W47 white east 40 40 0 0 0"
    if replies[0].starts_with("OK") {
      expect replies[..2].sorted() == ["OK repeated=yes", "OK week=2026-W43"]
      expect history[0] == "2026-W43 white east 30 0 0 0 30"
    } else {
      expect replies[..2].all(reply => reply.starts_with("ERR ambiguous "))
      expect history[0] == "2026-W43 white east 30 30 0 0 0"
    }
  })
}

test "whatever fails, a loss by color with a slip counts exactly once after any OK" {
  set_time_limit(120s)
  with_red_white_antwerp(() => {
    request = "LOSS north white 4 slip=a1"
    outcomes = simulate(() => tasks.map(["clerk", "manager"], who => outcome(who, request)))
    expect_one_loss_after_power_cut(outcomes.has("OK"), request, "OK week=2026-W43")
  })
}

// ## Losses that are put back in their shipment

test "a mistyped loss can be put back after the cutting day, and is then harvested" {
  with_red_blue_antwerp_and_young_red(() => {
    restart_on("2027-01-09")
    load("clerk", ["LOSS north red 40 antwerp"])
    expect_refused("too_few", ["FOUND north 2026-W41 red 41 antwerp"])
    expect_refused("no_shipment", ["FOUND north 2026-W41 red 1 ghent"])

    restart_on("2027-01-09")
    found = "FOUND north 2026-W41 red 36 antwerp slip=luis-1"
    expect send("clerk", found) == "OK"
    expect send("clerk", found) == "OK repeated=yes"
    expect_refused("slip_used", [
      "FOUND north 2026-W41 red 36 slip=luis-1",
      "FOUND north 2026-W41 red 36 ghent slip=luis-1",
      "LOSS north 2026-W41 red 36 antwerp slip=luis-1",
      "LOSS north red 36 antwerp slip=luis-1",
    ])

    load("clerk", ["HARVEST antwerp 2027-01-08"])
    expect send("clerk", "COUNT")
      == "OK groups=3 tagged=330 standing=210 assigned=0 harvested=116 lost=4"
    expect_refused("harvested", ["FOUND north 2026-W41 red 1 antwerp"])
    expect send("clerk", found) == "OK repeated=yes"
  })
}

test "a shipment only gets back what it has lost since its last commit" {
  with_red_blue_antwerp_and_young_red(() => {
    load("clerk", ["LOSS north 2026-W42 blue 10", "LOSS north blue 5 antwerp"])
    expect_refused("too_few", ["FOUND north 2026-W42 blue 6 antwerp"])
    load("clerk", ["FOUND north 2026-W42 blue 2 antwerp"])
    expect_refused("too_few", ["FOUND north 2026-W42 blue 4 antwerp"])

    load("manager", ["AMEND antwerp 2027-01-08 150 9", "COMMIT antwerp"])
    expect_refused("too_few", ["FOUND north 2026-W42 blue 1 antwerp"])
    load("clerk", ["FOUND north 2026-W42 blue 13"])

    load("clerk", ["LOSS north red 4 antwerp", "FOUND north 2026-W41 red 4"])
    expect_refused("too_few", ["FOUND north 2026-W41 red 1 antwerp"])
  })
}

test "two shipments each get back their own losses from one group" {
  with_red_blue_antwerp_and_young_red(() => {
    load("manager", ["DRAFT ghent 2027-01-08 25 9", "COMMIT ghent"])
    load("clerk", ["LOSS north blue 5 antwerp", "LOSS north blue 3 ghent"])
    expect send("clerk", "FOUND north 2026-W42 blue 4 ghent")
      == "ERR too_few there aren't that many such bunches"

    load("manager", ["AMEND antwerp 2027-01-08 150 9", "ROLLBACK"])
    expect send("clerk", "FOUND north 2026-W42 blue 5 antwerp") == "OK"
    expect send("clerk", "FOUND north 2026-W42 blue 3 ghent") == "OK"
    expect send("clerk", "COUNT color=blue")
      == "OK groups=1 tagged=120 standing=80 assigned=40 harvested=0 lost=0"
  })
}

test "a shipment's loss outlasts its group" {
  with_red_blue_antwerp_and_young_red(() => {
    load("clerk", ["LOSS north red 100 antwerp", "FOUND north 2026-W41 red 100"])
    load("clerk", ["RECOUNT north 2026-W41 red 0"])
    expect send("clerk", "FOUND north 2026-W41 red 1 antwerp")
      == "ERR no_group nothing was tagged in that field in that week"

    restart_on("2027-01-08")
    expect send("clerk", "HARVEST antwerp 2027-01-08 20") == "OK"
    expect send("clerk", "COUNT")
      == "OK groups=2 tagged=230 standing=210 assigned=0 harvested=20 lost=0"
  })
}

test "a shipment's losses and their slips outlast a restart" {
  with_red_blue_antwerp_and_young_red(() => {
    requests = ["LOSS north red 40 antwerp slip=a1", "FOUND north 2026-W41 red 6 antwerp slip=a2"]
    for request in requests { load("clerk", [request]) }

    restart_on("2027-01-08")
    for request in requests { expect send("clerk", request) == "OK repeated=yes" }

    expect send("clerk", "FOUND north 2026-W41 red 30 antwerp") == "OK"
    expect send("clerk", "HARVEST antwerp 2027-01-08 116") == "OK"
  })
}

test "a shipment doesn't get back the losses of a canceled one that had its name" {
  with_red_blue_antwerp_and_young_red(() => {
    load("manager", ["LOSS north red 4 antwerp", "CANCEL antwerp"])
    load("manager", ["DRAFT antwerp 2027-01-08 150 9", "COMMIT antwerp"])
    expect_refused("too_few", ["FOUND north 2026-W41 red 1 antwerp"])
  })
}

test "an emptied order comes back in its place, at its old yield, if it's within the limit" {
  with_red_blue_antwerp_and_young_red(() => {
    load("manager", ["LOSS north red 100 antwerp", "FIELD north 2", "LIMITS 10:90 20:87"])
    expect_refused("too_old", ["FOUND north 2026-W41 red 90 antwerp"])
    load("manager", ["LIMITS 10:98 20:87", "FOUND north 2026-W41 red 90 antwerp"])
    expect rows("clerk", "ORDERS antwerp") == [
      "2026-W41 red north 95 1140.00 90 112.50 1 none",
      "2026-W42 blue north 88 1056.00 20 25.00 0 none",
    ]
  })
}

test "a FOUND with a shipment is refused in a LOSS's order, and last by the planned date's limit" {
  with_red_blue_antwerp_and_young_red(() => {
    load("manager", ["LOSS north red 100 antwerp", "LIMITS 10:94 20:87"])
    restart_on("2027-01-20")
    expect_refused("syntax", ["FOUND north red 1 antwerp", "FOUND north 2026-W41 red 0 ghent"])
    expect_refused("no_shipment", ["FOUND north 2026-W43 red 101 ghent"])
    expect_refused("no_group", ["FOUND north 2026-W43 red 101 antwerp"])
    expect_refused("wrong_color", ["FOUND north 2026-W41 blue 101 antwerp"])
    expect_refused("too_few", ["FOUND north 2026-W41 red 101 antwerp"])
    load("clerk", ["FOUND north 2026-W41 red 10"])
    expect_refused("too_few", ["FOUND north 2026-W41 red 91 antwerp"])
    expect_refused("too_old", ["FOUND north 2026-W41 red 90 antwerp slip=a1"])

    load("manager", ["LIMITS 10:95 20:87", "FOUND north 2026-W41 red 90 antwerp slip=a1"])
    load("clerk", ["HARVEST antwerp 2027-01-08"])
    expect_refused("harvested", ["FOUND north 2026-W43 red 101 antwerp"])
  })
}

test "an amendment is stale while its shipment's orders differ, whatever that has lost" {
  with_red_blue_antwerp_and_young_red(() => {
    load("manager", ["AMEND antwerp 2027-01-08 100 9", "LOSS north blue 20 antwerp"])
    expect outcome("manager", "COMMIT antwerp") == "stale"
    load("manager", ["FOUND north 2026-W42 blue 20 antwerp", "COMMIT antwerp"])

    // This one has a quarter of a box to spare, so another commit leaves its orders as they are.
    load("manager", ["FIELD east 0.25", "TAG east 2026-W41 red 2", "CANCEL antwerp"])
    load("manager", ["DRAFT ghent 2027-01-08 4 9", "COMMIT ghent", "LOSS east red 1 ghent"])
    sign_in("other", scenes.manager_token)
    load("manager", ["AMEND ghent 2027-01-09 4 9"])
    load("other", ["AMEND ghent 2027-01-08 4 9", "COMMIT ghent"])
    load("manager", ["COMMIT ghent"])
  })
}

test "when two clerks put a loss back while it's being made up, the shipment gets it once" {
  with_red_blue_antwerp_and_young_red(() => {
    sign_in("other", clerk_token)
    load("clerk", ["LOSS north 2026-W42 blue 10", "LOSS north blue 5 antwerp"])
    load("manager", ["AMEND antwerp 2027-01-08 150 9"])
    outcomes = race_outcomes([
      ("clerk", "FOUND north 2026-W42 blue 5 antwerp"),
      ("other", "FOUND north 2026-W42 blue 5 antwerp"),
      ("manager", "COMMIT antwerp"),
    ])
    expect outcomes.sorted()
      == if outcomes[2] == "OK" { ["OK", "too_few", "too_few"] } else { ["OK", "stale", "too_few"] }
    expect send("clerk", "COUNT").contains(" assigned=120 ")
  })
}

test "whatever fails, a FOUND with a shipment and a slip counts exactly once after any OK" {
  set_time_limit(120s)
  with_red_blue_antwerp_and_young_red(() => {
    load("clerk", ["LOSS north red 40 antwerp"])
    request = "FOUND north 2026-W41 red 36 antwerp slip=a1"
    outcomes = simulate(() => tasks.map(["clerk", "manager"], who => outcome(who, request)))
    expect_one_loss_after_power_cut(outcomes.has("OK"), request)
    expect send("last", "COUNT").contains(" assigned=116 ")
  })
}

test "any loss from a shipment can be taken back exactly, on any day, whatever the yield is now" (
  is_red: Bool,
  size: u8,
  first_part: u8,
  days_late: u8,
) {
  with_red_blue_antwerp_and_young_red(() => {
    scenarios.move_clock(24h * Int(days_late))
    (label, ordered) = if is_red { ("2026-W41 red", 100) } else { ("2026-W42 blue", 20) }
    lost = ordered - Int(size) % ordered
    first = Int(first_part) % lost
    before = records("clerk")

    load("manager", ["LOSS north {label} {lost} antwerp", "FIELD north 2"])
    for count in [first, lost - first] {
      if count > 0 { load("clerk", ["FOUND north {label} {count} antwerp"]) }
    }

    expect records("clerk") == Records { ..before, fields: ["north 2.00"] }
  })
}
