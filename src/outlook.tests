import server/scenarios
import ./scenes { load, outcome, rows, with_fruit, with_red_white_antwerp_and_spare_blue }

with scenarios

test "the outlook shows the fruit that matures and expires, with and without the draft" {
  with_fruit(() => {
    load("manager", ["DRAFT ship 2027-01-07 200 10"])
    expect rows("manager", "OUTLOOK 6") == [
      "2027-01-07 400.00 200.00 175.00 0.00",
      "2027-01-14 350.00 325.00 125.00 100.00",
      "2027-01-21 350.00 350.00 100.00 100.00",
      "2027-01-28 250.00 250.00 125.00 125.00",
      "2027-02-04 125.00 125.00 125.00 125.00",
      "2027-02-11 0.00 0.00 0.00 0.00",
    ]
  })
}

test "what the outlook showed after a draft is what the next one starts from" {
  with_fruit(() => {
    load("manager", ["DRAFT first 2027-01-07 200 10", "OPEN weeks OUTLOOK 2", "COMMIT first"])
    expect outcome("manager", "FETCH weeks 1") == "no_cursor"
    expect outcome("manager", "OPEN weeks OUTLOOK 2") == "no_draft"

    load("manager", ["DRAFT second 2027-01-14 50 10"])
    expect rows("manager", "OUTLOOK 1") == ["2027-01-14 325.00 275.00 100.00 50.00"]
  })
}

test "a higher target makes each week's fruit ready later" {
  with_fruit(() => {
    // Fruit is now mature from 88 days on, so each group is ready for just one of these cuts.
    load("manager", ["MATURITY 14 1050 26", "DRAFT ship 2027-01-07 100 10"])
    expect rows("manager", "OUTLOOK 3") == [
      "2027-01-07 175.00 75.00 175.00 75.00",
      "2027-01-14 125.00 125.00 125.00 125.00",
      "2027-01-21 100.00 100.00 100.00 100.00",
    ]
  })
}

test "the fruit that an amendment frees is standing after it" {
  with_red_white_antwerp_and_spare_blue(() => {
    load("manager", ["AMEND antwerp 2027-01-08 100 9"])

    // It frees 60 white bunches, and 20 red ones that are too old a week later.
    expect rows("manager", "OUTLOOK 2")
      == ["2027-01-08 137.50 237.50 0.00 25.00", "2027-01-15 137.50 212.50 62.50 62.50"]

    load("manager", ["COMMIT antwerp", "DRAFT ghent 2027-01-08 5 9"])
    expect rows("manager", "OUTLOOK 1") == ["2027-01-08 237.50 232.50 25.00 20.00"]
  })
}

test "immature fruit that's freed is ready in a later week, at its field's current yield" {
  with_red_white_antwerp_and_spare_blue(() => {
    // This frees the 60 white bunches, and adds 34 of the 50 blue ones.
    load("manager", ["MATURITY 14 1000 26", "FIELD north 1.5", "AMEND antwerp 2027-01-09 200 9"])
    expect rows("manager", "OUTLOOK 2")
      == ["2027-01-09 75.00 24.00 0.00 0.00", "2027-01-16 165.00 204.00 75.00 24.00"]
  })
}
