// Words that are valid somewhere, or nearly so.
const samples: List<Text> = [
  "north", "2026-W53", "2999-W53", "2000-01-01", "0", "1", "-1", "1.25", "99999999999999999999",
  "10:98", ":", "from=2027-W01", "color=", "=", "é", "BUNCHES", "OUTLOOK", "TEMPS", "-W", "é-W01",
  "slip=", "slip=a1",
]

test "any arguments are read or refused, without a panic" (
  verb: Verb,
  picks: List<u8>,
  extra: Text,
) {
  all_words = samples + [extra]
  words: List<Str> = picks.first_items(6).map(pick => all_words[pick % all_words.size][..])
  _ = parse(verb, words) catch e {
    expect not e.expected.is_empty()
    return
  }
}

test "a line that isn't text has no verb" {
  bytes: List<u8> = [0xff, 0xfe]
  expect split(bytes.utf8_lossy()) is none
  expect split("  ") is none
  expect split(" quit ") is some((:quit, []))
}
