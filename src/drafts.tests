import server/scenarios { write_bytes }
import ./plain { date_of }
import ./scenes { load, outcome, rows, send, with_fruit, with_red_blue_antwerp_and_young_red }

with scenarios

test "a draft takes the oldest fruit that its voyage allows, and holds none of it" {
  with_fruit(() => {
    expect send("clerk", "DRAFT ship 2027-01-07 201 10")
      == "OK max_age=98 orders=3 bunches=171 boxes=201.25 short=0.00 unread_days=94"

    // North has red ribbons from two weeks, and the order says so.
    expect rows("clerk", "ORDERS") == [
      "2026-W41 red north 94 1128.00 100 125.00 1 none",
      "2026-W41 red south 94 1128.00 50 50.00 0 none",
      "2026-W42 blue north 87 1044.00 21 26.25 0 none",
    ]
    expect send("clerk", "COUNT").contains(" assigned=0 ")
    expect outcome("manager", "OPEN c ORDERS") == "no_draft"
  })
}

test "a longer voyage gets younger fruit, and ages are those on the cutting day" {
  with_fruit(() => {
    load("clerk", ["DRAFT ship 2027-01-07 5 11"])
    expect rows("clerk", "ORDERS") == ["2026-W42 blue north 87 1044.00 4 5.00 0 none"]
    load("clerk", ["DRAFT ship 2027-01-08 5 11"])
    expect rows("clerk", "ORDERS") == ["2026-W43 white south 81 972.00 5 5.00 0 none"]
  })
}

test "cold days leave a draft short" {
  with_fruit(() => {
    expect send("clerk", "DRAFT ship 2027-01-07 300 20").contains(" boxes=225.00 short=75.00 ")
    for day in 1..=5 { load("clerk", ["TEMP 2027-01-0{day} 10 14"]) }

    expect send("clerk", "DRAFT ship 2027-01-07 300 20").contains(" short=75.00 unread_days=82")
    load("clerk", ["TEMP 2027-01-06 25.9 26"])
    expect send("clerk", "DRAFT ship 2027-01-07 300 20").contains(" boxes=125.00 short=175.00 ")
  })
}

test "a refused draft ends the last one, and closes its cursors" {
  with_fruit(() => {
    load("clerk", ["OPEN other FIELDS"])
    for (terms, reason) in [
      ("2027-01-06 5 10", "past"),
      ("2028-01-08 5 10", "too_far"),
      ("2027-01-07 5 21", "no_limit"),
      ("2027-01-07 0 10", "syntax"),
    ] {
      load("clerk", ["DRAFT ship 2028-01-07 5 10", "OPEN c ORDERS"])
      expect outcome("clerk", "DRAFT ship {terms}") == reason
      expect outcome("clerk", "FETCH c 1") == "no_cursor"
      expect outcome("clerk", "ROLLBACK") == "no_draft"
    }

    load("clerk", ["DRAFT ship 2027-01-07 5 10", "ROLLBACK", "FETCH other 1"])
    expect outcome("clerk", "OPEN c ORDERS") == "no_draft"
  })
}

test "a DRAFT that isn't UTF-8 ends the last one too" {
  with_fruit(() => {
    load("manager", ["DRAFT ship 2027-01-07 100 10"])

    // This is a no-break space in Latin-1, as a spreadsheet might paste it.
    reply = write_bytes("manager", concat(["DRAFT ship 2027-01-07 100", [0xa0], "20\n"]), 1s)
    expect outcome("manager", "COMMIT ship") == "no_draft"
    expect reply.bytes().starts_with("ERR syntax ")
  })
}

test "whatever bytes are added to a DRAFT, the last one can't be committed" (
  bytes: List<u8>,
  position: u8,
) {
  with_fruit(() => {
    load("manager", ["DRAFT ship 2027-01-07 100 10"])

    rest = "other 2027-01-07 100 20\n"
    at = Int(position) % rest.size
    _ = write_bytes("manager", concat(["DRAFT ", rest[..at], bytes, rest[at..]]), 1s)
    _ = send("manager", "COMMIT ship")
    expect rows("clerk", "SHIPMENTS").is_empty()
  })
}

test "a draft goes stale only when its orders would change" {
  with_fruit(() => {
    load("manager", ["DRAFT ship 2027-01-07 100 10"])
    load("clerk", ["LOSS north 2026-W41 red 20", "TEMP 2027-01-06 20 30"])
    expect rows("manager", "ORDERS").size == 1
    load("clerk", ["LOSS north 2026-W41 red 1"])
    expect outcome("manager", "OPEN c ORDERS") == "stale"
  })
}

test "the grower's target decides which fruit is mature, to the hundredth of a degree-day" {
  with_fruit(() => {
    // The groups within the limit have had 1128, 1044, 960, 876 and 792 degree-days.
    for (target, boxes) in [
      ("1128.01", "0.00"),
      ("1128", "175.00"),
      ("960.01", "300.00"),
      ("960", "400.00"),
      ("876", "525.00"),
      ("0.01", "650.00"),
    ] {
      load("manager", ["MATURITY 14 {target} 26"])
      expect send("clerk", "DRAFT ship 2027-01-07 1000 10").contains(" boxes={boxes} ")
    }
  })
}

test "a new yield, a cold day or a new maturity makes a draft stale, until it's undone" {
  with_fruit(() => {
    // The draft's youngest fruit is in south, and has had just the 960 degree-days.
    (change, undo) = each(
      ("FIELD south 1.01", "FIELD south 1"),
      ("TEMP 2027-01-06 25.9 26", "TEMP 2027-01-06 26 26"),
      ("MATURITY 14 960.01 26", "MATURITY 14 960 26"),
      ("MATURITY 14.1 960 26", "MATURITY 14 960 26"),
      ("MATURITY 14 960 25.9", "MATURITY 14 960 26"),
    )
    load("manager", ["MATURITY 14 960 26", "DRAFT ship 2027-01-07 130 20"])
    shown = rows("manager", "ORDERS")

    load("manager", [change])
    for request in ["OPEN c ORDERS", "OPEN c OUTLOOK 1", "COMMIT ship"] {
      expect outcome("manager", request) == "stale"
    }

    expect rows("clerk", "SHIPMENTS").is_empty()
    load("manager", [undo, "COMMIT ship"])
    expect rows("clerk", "ORDERS ship") == shown
  })
}

test "a draft with no orders counts its guesses from the oldest week that it could have had" {
  with_red_blue_antwerp_and_young_red(() => {
    expect send("manager", "DRAFT ghent 2027-01-08 10 15")
      == "OK max_age=87 orders=0 bunches=0 boxes=0.00 short=10.00 unread_days=66"

    load("manager", ["MATURITY 14 1200 26", "TEMP 2027-01-06 22 30"])
    for (request, ending) in [
      ("DRAFT ghent 2027-01-08 10 9", " unread_days=86"),
      ("AMEND antwerp 2027-01-08 10 9", " unread_days=93 kept=0 added=0 freed=120"),
      ("DRAFT ghent 2027-03-01 10 9", " unread_days=0"),

      // The red bunches are 98 days old on the first of these days.
      ("AMEND antwerp 2027-01-11 10 9", " unread_days=93 kept=0 added=0 freed=120"),
      ("AMEND antwerp 2027-01-12 10 9", " unread_days=86 kept=0 added=0 freed=120"),
    ] {
      expect send("manager", request).ends_with(ending)
    }
  })
}

test "no day that a draft leaves out of its guesses could have ripened any fruit for it" (
  is_amendment: Bool,
  target: u8,
  days_ahead: u8,
  voyage: u8,
) {
  with_red_blue_antwerp_and_young_red(() => {
    today = 94  // as `date_of` counts, from the oldest group's Monday
    load("manager", ["MATURITY 14 {900 + 2 * Int(target)} 26"])
    subject = if is_amendment { "AMEND antwerp" } else { "DRAFT ghent" }
    request = "{subject} {date_of(today + days_ahead % 14)} 1000 {1 + voyage % 20}"
    reply = send("manager", request)
    guessed = reply.words().filter_map(word => word.strip_prefix("unread_days=")?.to_int())[0]

    // There are no readings yet, so the days that it counted are the latest ones.
    for day in 0..today - guessed { load("clerk", ["TEMP {date_of(day)} 60 60"]) }

    expect send("manager", request) == reply
  })
}
