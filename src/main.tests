import server/scenarios { set_disk_fault, write_bytes }
import ./scenes { load, outcome, send, with_server }

with scenarios

test "a malformed request is told what was expected" {
  with_server(() => {
    expect send("manager", "field north 1.25") == "OK"
    expect send("manager", "FIELD north") == "ERR syntax expected FIELD name boxes-per-bunch"
    expect outcome("manager", "FIELD North 1") == "syntax"
    for boxes in ["0", "-1", "100.01", "1.255", "many"] {
      expect send("manager", "FIELD north {boxes}")
        == "ERR syntax expected boxes per bunch, from 0.01 to 100"
    }
  })
}

test "a line that's too long closes the connection" {
  with_server(() => {
    reply = write_bytes("manager", "FIELD {"a".repeat(5_000)} 1\n", 1s)
    expect reply.bytes() == "ERR too_long a line may have 4096 bytes\n"
    expect reply.is_closed()
  })
}

test "a write that can't be saved says so" {
  with_server(() => {
    set_disk_fault(:full)
    expect outcome("manager", "FIELD north 1") == "not_saved"
    set_disk_fault(:ok)
    load("manager", ["FIELD north 1"])
  })
}
