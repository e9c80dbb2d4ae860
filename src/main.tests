import tasks
import server/scenarios {
  close, kill, power_loss, send_sigterm, start_command, set_disk_fault, start, wait, write_bytes,
}
import ./scenes {
  clerk_token, load, outcome, records, rows, send, set_clock, sign_in, with_fruit, with_server,
}

with scenarios

test "a malformed request is told what was expected" {
  with_server(() => {
    expect send("manager", "field north 1.25") == "OK"
    expect send("manager", "FIELD north") == "ERR syntax expected FIELD name boxes-per-bunch"
    expect outcome("manager", "FIELD North 1") == "syntax"
    for boxes in ["0", "-1", "100.01", "1.255", "many"] {
      expect send("manager", "FIELD north {boxes}")
        == "ERR syntax expected boxes per bunch, from 0.01 to 100"
    }
  })
}

test "a line that's too long closes the connection" {
  with_server(() => {
    reply = write_bytes("manager", "FIELD {"a".repeat(5_000)} 1\n", 1s)
    expect reply.bytes() == "ERR too_long a line may have 4096 bytes\n"
    expect reply.is_closed()
  })
}

test "a write that can't be saved says so" {
  with_server(() => {
    set_disk_fault(:full)
    expect outcome("manager", "FIELD north 1") == "not_saved"
    set_disk_fault(:ok)
    load("manager", ["FIELD north 1"])
  })
}

test "after maybe_saved, what the records show isn't changed by a crash" {
  with_fruit(() => {
    set_disk_fault(:error)
    expect outcome("clerk", "LOSS north 2026-W41 red 1") == "maybe_saved"
    shown = send("clerk", "COUNT")

    if each(true, false) { kill() } else { power_loss() }
    set_disk_fault(:ok)
    start([])
    sign_in("later", clerk_token)
    expect send("later", "COUNT") == shown
  })
}

test "a write that got no reply is in the records by the time that a later one is confirmed" {
  with_fruit(() => {
    set_disk_fault(:slow(15s))
    expect outcome("clerk", "LOSS north 2026-W41 red 1") == "no reply"
    close("clerk")
    expect send("manager", "COUNT").ends_with(" lost=0")

    set_disk_fault(:ok)
    load("manager", ["TEMP 2027-01-06 20 30"])
    expect send("manager", "COUNT").ends_with(" lost=1")
  })
}

test "confirmed writes survive a power failure" {
  with_fruit(() => {
    load("manager", ["MATURITY 13 950 25", "TEMP 2027-01-05 20 31", "DRAFT ship 2027-01-07 150 10"])
    load("manager", ["COMMIT ship", "LOSS north 2026-W41 red 3 ship"])
    before = records("clerk")

    power_loss()
    start([])
    sign_in("later", clerk_token)
    expect records("later") == before
  })
}

test "whatever fails, a commit happens whole or not at all, and a confirmed one is kept" {
  set_time_limit(120s)
  with_fruit(() => {
    load("manager", ["DRAFT ship 2027-01-07 150 10"])
    reply = simulate(() => outcome("manager", "COMMIT ship"))

    sign_in("later", clerk_token)

    // A commit that got no reply may still be waiting for the disk, and this write follows it.
    if reply == "no reply" { load("later", ["TEMP 2027-01-06 20 30"]) }
    counts = send("later", "COUNT")
    if rows("later", "SHIPMENTS").is_empty() {
      expect reply != "OK" and counts.contains(" standing=650 assigned=0 ")
    } else {
      expect reply != "not_saved" and counts.contains(" standing=525 assigned=125 ")
    }
  })
}

test "a draft outlasts a commit that couldn't be saved" {
  with_fruit(() => {
    load("manager", ["DRAFT ship 2027-01-07 150 10"])
    set_disk_fault(:full)
    expect outcome("manager", "COMMIT ship") == "not_saved"
    expect rows("clerk", "SHIPMENTS").is_empty()
    set_disk_fault(:ok)
    load("manager", ["COMMIT ship"])
  })
}

test "a shutdown waits for a write that has begun" {
  with_fruit(() => {
    set_disk_fault(:slow(1s))
    (reply, _) = tasks.all(
      () => send("clerk", "LOSS north 2026-W41 red 1"),
      () => {
        wait(100ms)
        send_sigterm()
      },
    )
    expect reply == "OK"
  })
}

test "the date is the one in the machine's time zone" {
  with_server(() => {
    send_sigterm()
    start(["TZ=ECT5"])
    set_clock("2027-01-08T04:00:00Z")
    expect send("evening", "LOGIN {clerk_token}") == "OK role=clerk today=2027-01-07"
  })
}

test "practice needs a folder of its own" {
  with_server(() => {
    load("manager", ["FIELD north 1.25"])
    send_sigterm()

    practice = start_command("--listen 127.0.0.1:8090 --managers ana --today 2027-02-01")
    wait(10s)
    expect practice.exit_code() == 2
    expect practice.stderr().contains("--data")

    start([
      "--listen", "127.0.0.1:8090", "--managers", "ana", "--today", "2027-02-01", "--data",
      "practice",
    ])
    expect send("learner", "LOGIN {clerk_token}") == "OK role=clerk today=2027-02-01"
    expect rows("learner", "FIELDS").is_empty()

    start(["--listen", "127.0.0.1:8090", "--managers", "ana"])
    sign_in("later", clerk_token)
    expect rows("later", "FIELDS") == ["north 1.25"]
  })
}
