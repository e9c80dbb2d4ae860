import tasks
import server/scenarios { kill, power_loss, set_disk_fault, start }
import ./scenes { clerk_token, load, outcome, rows, send, sign_in, with_antwerp }

with scenarios

const loss = "LOSS north 2026-W43 white 4 slip=a1"

test "a loss that's sent again with its slip counts once" {
  with_antwerp(() => {
    expect send("clerk", loss) == "OK"
    expect send("clerk", loss) == "OK repeated=yes"

    start(["TOKENS=ana:{scenes.manager_token},rosa:another-token-for-tests"])
    sign_in("rosa", "another-token-for-tests")
    expect send("rosa", loss) == "OK repeated=yes"
    for other in [
      "LOSS north 2026-W43 white 5",
      "LOSS north 2026-W43 white 4 antwerp",
      "FOUND north 2026-W43 white 4",
    ] {
      expect outcome("rosa", "{other} slip=a1") == "slip_used"
    }

    expect send("rosa", "COUNT")
      == "OK groups=2 tagged=220 standing=56 assigned=160 harvested=0 lost=4"
  })
}

test "a refused request doesn't use its slip up" {
  with_antwerp(() => {
    expect outcome("clerk", "LOSS north 2026-W43 white 61 slip=a2") == "too_few"
    for reply in ["OK", "OK repeated=yes"] {
      expect send("clerk", "LOSS north 2026-W43 white 6 slip=a2") == reply
      expect send("clerk", "FOUND north 2026-W43 white 6 slip=a3") == reply
    }

    expect send("clerk", "COUNT").ends_with(" lost=0")
  })
}

test "a slip outlasts its shipment and its group" {
  with_antwerp(() => {
    assigned_loss = "LOSS north 2026-W41 red 100 antwerp slip=a4"
    expect send("clerk", assigned_loss) == "OK"
    expect rows("clerk", "SHIPMENTS")[0].ends_with(" 60 75.00 125.00 2027-01-25 0 0")
    load("manager", ["CANCEL antwerp"])
    expect send("clerk", assigned_loss) == "OK repeated=yes"
    expect send("clerk", "COUNT").ends_with(" lost=100")

    load("clerk", [loss, "FOUND north 2026-W43 white 4", "RECOUNT north 2026-W43 white 0"])
    expect send("clerk", loss) == "OK repeated=yes"
    expect outcome("clerk", "LOSS west 2026-W43 black 4 nowhere slip=a1") == "slip_used"
  })
}

test "a slip is one name at the end of a LOSS or a FOUND, as HELP shows" {
  with_antwerp(() => {
    load("clerk", [loss])
    for request in [
      "LOSS north 2026-W43 white 4 slip=",
      "LOSS north 2026-W43 white 4 slip=A1",
      "LOSS north 2026-W43 white 4 slip={"a".repeat(33)}",
      "LOSS north 2026-W43 white 4 slip=a1 antwerp",
      "LOSS north 2026-W43 white 4 slip=a1 slip=a1",
      "LOSS north 2026-W43 white 0 slip=a1",
      "LOSS slip=a1",
      "FOUND north 2026-W43 white 4 antwerp slip=a1",
      "TAG north 2026-W42 blue 4 slip=a1",
    ] {
      expect (request, outcome("clerk", request)) == (request, "syntax")
    }

    help = send("clerk", "HELP")
    expect help.contains("\nLOSS field week color bunches [shipment] [slip=name]\n")
    expect help.contains("\nFOUND field week color bunches [slip=name]\n")
  })
}

test "when a slip is sent on several connections at once, one request uses it" {
  with_antwerp(() => {
    sign_in("other", clerk_token)
    requests = [
      ("clerk", loss),
      ("manager", loss),
      ("other", "LOSS north 2026-W43 white 5 slip=a1"),
    ]
    replies = simulate(only: [], () => tasks.map(requests, ((who, request)) => send(who, request)))
    is_refused = replies.map(reply => reply.starts_with("ERR slip_used "))
    if replies[2] == "OK" {
      expect is_refused[0] and is_refused[1] and send("clerk", "COUNT").ends_with(" lost=5")
    } else {
      expect replies[..2].sorted() == ["OK", "OK repeated=yes"]
      expect is_refused[2] and send("clerk", "COUNT").ends_with(" lost=4")
    }
  })
}

// Cuts the power, and expects the loss to count once: already if it was confirmed, or else as soon
// as it's sent again.
fn expect_one_loss_after_power_cut(is_confirmed: Bool) {
  power_loss()
  set_disk_fault(:ok)
  start([])
  sign_in("last", clerk_token)
  is_counted = send("last", "COUNT").ends_with(" lost=4")
  expect is_counted or not is_confirmed
  expect send("last", loss) == if is_counted { "OK repeated=yes" } else { "OK" }
  expect send("last", "COUNT").ends_with(" lost=4")
}

test "whatever fails, a slip counts once at most, and exactly once after any OK" {
  set_time_limit(120s)
  with_antwerp(() => {
    var outcomes = simulate(() => tasks.map(["clerk", "manager"], who => outcome(who, loss)))
    if not outcomes.has("OK") {
      sign_in("later", clerk_token)
      outcomes.push(outcome("later", loss))
    }

    expect_one_loss_after_power_cut(outcomes.has("OK"))
  })
}

test "a repeat isn't confirmed while the first request is waiting for the disk" {
  with_antwerp(() => {
    set_disk_fault(:slow(25s))
    expect outcome("clerk", loss) == "no reply"
    expect outcome("manager", loss) == "no reply"
    expect_one_loss_after_power_cut(false)
  })
}

test "a slip that's confirmed after maybe_saved and a restart is really on the disk" {
  with_antwerp(() => {
    set_disk_fault(:error)
    expect outcome("clerk", loss) == "maybe_saved"
    expect outcome("manager", loss) != "OK"

    kill()
    set_disk_fault(:ok)
    start([])
    sign_in("later", clerk_token)
    expect outcome("later", loss) == "OK"
    expect_one_loss_after_power_cut(true)
  })
}
