// Words that are valid somewhere, or nearly so.
const samples: List<Text> = [
  "north", "2026-W53", "2999-W53", "2000-01-01", "0", "1", "-1", "1.25", "99999999999999999999",
  "10:98", ":", "from=2027-W01", "color=", "=", "é", "BUNCHES", "OUTLOOK", "TEMPS", "-W", "é-W01",
  "slip=", "slip=a1",
]

test "any arguments are read or refused, without a panic" (
  verb: Verb,
  picks: List<u8>,
  extra: Text,
) {
  all_words = samples + [extra]
  words: List<Str> = picks.first_items(6).map(pick => all_words[pick % all_words.size][..])
  _ = parse(verb, words) catch e {
    expect not e.expected.is_empty()
    return
  }
}

test "a line that isn't text has no verb" {
  bytes: List<u8> = [0xff, 0xfe]
  expect split(bytes.utf8_lossy()) is none
  expect split("  ") is none
  expect split(" quit ") is some((:quit, []))
}

fn expected_of(line: Str) -> Text {
  (verb, words) = split(line) else panic("that begins with a verb")
  _ = parse(verb, words) catch e { return e.expected }
  "nothing more"
}

test "a line with several mistakes is told of its form, or else of its first wrong word" {
  for (line, expected) in [
    ("LOSS north blue 0 slip=A", "1 to 10000000 bunches"),
    ("FOUND north 2026-W42 blue 0 slip=A", "1 to 10000000 bunches"),
    ("LOSS north 2026-W42 blue 0 Antwerp", "1 to 10000000 bunches"),
    ("LOSS north blue 4 slip=A", "a name of 1 to 32 of a-z, 0-9, - and _"),
    ("LOSS north blue slip=A", "LOSS field [week] color bunches [shipment] [slip=name]"),
    ("FOUND north blue 4 slip=A", "FOUND field week color bunches [shipment] [slip=name]"),
    ("HARVEST antwerp 2027-01-08 10000000001", "0 to 10000000000 bunches"),
    ("HARVEST antwerp today many", "a date, such as 2027-01-31"),
  ] {
    expect (line, expected_of(line)) == (line, expected)
  }
}
