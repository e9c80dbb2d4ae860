import server/scenarios
import ./scenes { load, outcome, rows, send, set_clock, with_plantation }

with scenarios

test "a color's groups are listed by week, with their ages" {
  with_plantation(() => {
    load("clerk", [
      "TAG south 2026-W45 red 7",
      "TAG north 2026-W45 red 80",
      "TAG north 2026-W46 blue 5",
    ])
    load("clerk", [
      "TAG north 2026-W41 red 100",
      "TAG north 2026-W37 red 9",
      "LOSS north 2026-W37 red 9",
    ])

    expect rows("clerk", "BUNCHES color=red") == [
      "2026-W41 red north 94 1128.00 100 0",
      "2026-W45 red north 66 792.00 80 0",
      "2026-W45 red south 66 792.00 7 0",
    ]
    expect rows("clerk", "history through=2026-W41")
      == ["2026-W37 red north 9 0 0 0 9", "2026-W41 red north 100 100 0 0 0"]

    set_clock("2026-11-02T12:00:00Z")
    expect rows("clerk", "BUNCHES field=north from=2026-W45")
      == ["2026-W45 red north 0 0.00 80 0", "2026-W46 blue north - - 5 0"]
  })
}

test "a mistyped field is refused, even before anything is tagged" {
  with_plantation(() => {
    expect outcome("clerk", "OPEN c BUNCHES field=nroth") == "no_field"
  })
}

test "a cursor belongs to one session, and doesn't see later changes" {
  with_plantation(() => {
    expect send("clerk", "OPEN c FIELDS") == "OK total=2 columns=field,boxes_per_bunch"
    expect send("clerk", "FETCH c 1") == "OK rows=1 left=1\nnorth 1.25"

    load("manager", ["FIELD south 2"])
    expect outcome("manager", "FETCH c 1") == "no_cursor"
    expect send("clerk", "FETCH c 5") == "OK rows=1 left=0\nsouth 1.00"
    expect send("clerk", "FETCH c 5") == "OK rows=0 left=0"

    expect outcome("clerk", "OPEN c FIELDS") == "cursor_exists"
    load("clerk", ["CLOSE c"])
    expect outcome("clerk", "CLOSE c") == "no_cursor"
  })
}

test "temperatures are listed between two dates" {
  with_plantation(() => {
    load("clerk", ["TEMP 2027-01-03 20 30", "TEMP 2027-01-04 -1.5 8", "TEMP 2027-01-05 20 30"])
    expect rows("clerk", "TEMPS 2027-01-03 2027-01-04")
      == ["2027-01-03 20.0 30.0 11.00", "2027-01-04 -1.5 8.0 0.00"]
    expect rows("clerk", "TEMPS 2027-01-05 2027-01-03").is_empty()
    expect rows("clerk", "BUNCHES").is_empty()
  })
}

fn sheet_of(size: Size) -> Sheet {
  var sheet = Sheet("x")
  for _ in 0..size { sheet.add("row") }

  sheet
}

test "a session's cursors and rows are limited" {
  expect sheet_of(100_001) fails :too_many_rows

  var held = Cursors()
  held.open("large", sheet_of(100_000))
  expect held.open("small", sheet_of(1)) fails :too_many_rows

  for number in 1..16 { held.open("empty-{number}", sheet_of(0)) }

  expect held.open("one-more", sheet_of(0)) fails :too_many_cursors
  held.close("large")
  held.open("small", sheet_of(1))
}
