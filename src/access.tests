import server/scenarios { send_sigterm, start, wait, write_bytes }
import ./scenes { clerk_token, manager_token, outcome, send, with_server }

with scenarios

test "a token gives its role" {
  with_server(() => {
    expect send("ana", "LOGIN {manager_token}") == "OK role=manager today=2027-01-07"
    expect send("luis", "login {clerk_token}\r") == "OK role=clerk today=2027-01-07"
  })
}

test "any other first line closes the connection, and the lines after it aren't run" {
  with_server(() => {
    first = each("LOGIN wrong", "LOGIN", "", "FIELD north 1", "HELP {manager_token}")
    reply = write_bytes("stranger", "{first}\nLOGIN {manager_token}\n", 1s)
    expect reply.bytes() == "ERR denied begin with LOGIN and a valid token\n"
    expect reply.is_closed()
  })
}

test "a clerk can't do a manager's work" {
  with_server(() => {
    for request in [
      "FIELD north 1",
      "RIBBONS 2027-W01 red",
      "MATURITY 14 900 26",
      "LIMITS 7:90",
      "COMMIT a",
      "CANCEL a",
    ] {
      expect outcome("clerk", request) == "forbidden"
    }

    expect send("manager", "HELP").contains("\nFIELD ")
    expect not send("clerk", "HELP").contains("\nFIELD ")
  })
}

test "a session outlives a typing mistake, and ends at QUIT" {
  with_server(() => {
    expect outcome("clerk", "HLEP") == "unknown_command"
    reply = write_bytes("clerk", "QUIT\nHELP\n", 1s)
    expect reply.bytes() == "OK\n"
    expect reply.is_closed()
  })
}

test "a restart with other staff demotes a manager, and shuts out a removed token" {
  with_server(() => {
    send_sigterm()
    start(["TOKENS=ana:another-token-for-tests,luis:{manager_token}"])
    expect send("demoted", "LOGIN {manager_token}").starts_with("OK role=clerk ")
    expect outcome("demoted", "FIELD north 1") == "forbidden"
    for token in [clerk_token, "ana", "another-token", "ana:another-token-for-tests"] {
      expect outcome(token, "LOGIN {token}") == "denied"
    }
  })
}

test "a session is closed after 30 idle minutes" {
  with_server(() => {
    wait(29m)
    expect outcome("manager", "HELP") == "OK"
    wait(2m)
    expect outcome("manager", "HELP") == "OK"
    expect write_bytes("clerk", "", 1s).is_closed()
  })
}
