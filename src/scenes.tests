// Helpers for tests that run the real main on a simulated network, disk and clock.
import tasks
import time
import server/scenarios { close, move_clock, send_sigterm, start, write_bytes }
import ./main

pub const manager_token = "manager-token-for-tests"
pub const clerk_token = "clerk-token-for-tests"

// Starts the server on Thursday, 2027-01-07, and signs in the connections "manager" and "clerk".
pub fn with_server(scenario: fn()) {
  tokens = "TOKENS=ana:{manager_token},luis:{clerk_token}"
  scenarios.run(
    main.main,
    settings: ["--listen", "127.0.0.1:8090", "--managers", "ana", tokens],
    () => {
      set_clock("2027-01-07T12:00:00Z")
      sign_in("manager", manager_token)
      sign_in("clerk", clerk_token)
      scenario()
    },
  )
}

pub fn set_clock(timestamp: Str) {
  move_clock((time.parse(timestamp) else panic("that's a timestamp")) - Clock.now())
}

// Sets up two fields and four colors. Red is on 2026-W41, W45, W49 and W53.
pub fn with_plantation(scenario: fn()) {
  with_server(() => {
    load("manager", ["FIELD north 1.25", "FIELD south 1", "RIBBONS 2026-W37 red blue white green"])
    scenario()
  })
}

// Adds age limits and fruit. On Thursday, 2027-01-07, the groups' ages are 101, 94, 87, 80, 73 and
// 66 days. With no readings they gain 12 degree-days a day, so they're mature from 75 days on.
pub fn with_fruit(scenario: fn()) {
  with_plantation(() => {
    load("manager", ["LIMITS 10:98 20:87"])
    load("clerk", [
      "TAG north 2026-W40 green 100",
      "TAG north 2026-W41 red 100",
      "TAG south 2026-W41 red 50",
      "TAG north 2026-W42 blue 100",
      "TAG south 2026-W43 white 100",
      "TAG north 2026-W44 green 100",
      "TAG north 2026-W45 red 100",
    ])
    scenario()
  })
}

// Commits the shipment antwerp, which is to be cut on 2027-01-08 and has a limit of 98 days. It
// takes all 100 of north's red bunches from 2026-W41, and the rest of its boxes from
// `second_group`.
fn with_antwerp(boxes: Int, second_group: Str, scenario: fn()) {
  with_server(() => {
    load("manager", [
      "FIELD north 1.25",
      "RIBBONS 2026-W41 red blue white green",
      "LIMITS 10:98 20:87",
      "TAG north 2026-W41 red 100",
      "TAG north {second_group}",
      "DRAFT antwerp 2027-01-08 {boxes} 9",
      "COMMIT antwerp",
    ])
    scenario()
  })
}

// antwerp has the 100 red bunches, and 60 of 120 white ones.
pub fn with_red_white_antwerp(scenario: fn()) { with_antwerp(200, "2026-W43 white 120", scenario) }

// The same, with 50 blue bunches standing that are older than the shipment's white ones.
pub fn with_red_white_antwerp_and_spare_blue(scenario: fn()) {
  with_red_white_antwerp(() => {
    load("manager", ["TAG north 2026-W42 blue 50"])
    scenario()
  })
}

// antwerp has the 100 red bunches, and 20 of 120 blue ones.
fn with_red_blue_antwerp(scenario: fn()) { with_antwerp(150, "2026-W42 blue 120", scenario) }

// The same, with 110 more red bunches in north, which aren't mature yet.
pub fn with_red_blue_antwerp_and_young_red(scenario: fn()) {
  with_red_blue_antwerp(() => {
    load("manager", ["TAG north 2026-W45 red 110"])
    scenario()
  })
}

// Or else with a second field, which has 30 white bunches. No two weeks share a color.
pub fn with_red_blue_antwerp_and_east_field(scenario: fn()) {
  with_red_blue_antwerp(() => {
    load("manager", ["FIELD east 1.5", "TAG east 2026-W43 white 30"])
    scenario()
  })
}

// Restarts the server on the same records, and signs in "manager" and "clerk" again.
pub fn restart_on(date: Str) {
  send_sigterm()
  set_clock("{date}T12:00:00Z")
  start([])
  for (connection, token) in [("manager", manager_token), ("clerk", clerk_token)] {
    close(connection)
    sign_in(connection, token)
  }
}

pub fn sign_in(connection: Str, token: Str) { load(connection, ["LOGIN {token}"]) }

// Sends a request on the named connection, which stays open. The reply is empty if there was none.
pub fn send(connection: Str, request: Str) -> Text {
  write_bytes(connection, "{request}\n", 10s).bytes().utf8_lossy().trim_end()
}

// Sends requests that have to succeed.
pub fn load(connection: Str, requests: [Str]) {
  for request in requests {
    expect (request, outcome(connection, request)) == (request, "OK")
  }
}

pub fn outcome(connection: Str, request: Str) -> Text { outcome_of(send(connection, request)) }

// Returns "OK", or the word that follows "ERR".
fn outcome_of(reply: Str) -> Text {
  match reply.words().list()[..] {
    ["OK", ..] => "OK"
    ["ERR", word, ..] => word
    else => "no reply"
  }
}

// Sends each (connection, request) at the same moment, and returns the replies in the same order.
// The test is run again for other orders of arrival, with no faults.
pub fn race(requests: [(Str, Str)]) -> List<Text> {
  simulate(only: [], () => tasks.map(requests, ((connection, line)) => send(connection, line)))
}

pub fn race_outcomes(requests: [(Str, Str)]) -> List<Text> {
  race(requests).map(reply => outcome_of(reply))
}

// Returns all of a query's rows.
pub fn rows(connection: Str, query: Str) -> List<Text> {
  load(connection, ["OPEN all {query}"])
  reply = send(connection, "FETCH all 10000")
  load(connection, ["CLOSE all"])
  reply.lines()[1..].map(line => "{line}")
}

// The rows of each query that shows what's saved. The readings show in the bunches' warmth.
pub data Records {
  fields: List<Text>,
  settings: List<Text>,
  history: List<Text>,
  bunches: List<Text>,
  shipments: List<Text>,
  orders: List<Text>,  // each shipment's in turn
}

pub fn records(connection: Str) -> Records {
  shipments = rows(connection, "SHIPMENTS")
  Records {
    fields: rows(connection, "FIELDS"),
    settings: rows(connection, "SETTINGS"),
    history: rows(connection, "HISTORY"),
    bunches: rows(connection, "BUNCHES"),
    orders: shipments.flat_map(row => rows(connection, "ORDERS {row.cut(' ').0}")),
    shipments,
  }
}
