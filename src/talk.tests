import tasks
import server/scenarios { power_loss, send_sigterm, set_disk_fault, start, wait, write_bytes_until }
import ./scenes { clerk_token, send, with_fruit }

with scenarios

fn bunches_lost(connection: Str) -> Int {
  send(connection, "COUNT").cut_text(" lost=").1?.to_int() else panic("COUNT ends with the losses")
}

test "when a batch is cut off, only the first write without an OK can have been saved" {
  with_fruit(() => {
    is_orderly = each(false, true)
    set_disk_fault(:slow(100ms))
    batch = "LOSS north 2026-W41 red 1\n".repeat(100)
    (replies, _) = tasks.all(
      () => write_bytes_until("clerk", batch, 60s, reply => reply.is_closed()),
      () => {
        wait(3s)
        if is_orderly { send_sigterm() } else { power_loss() }
      },
    )
    confirmed = replies.bytes().utf8_lossy().count("OK\n")

    set_disk_fault(:ok)
    start([])
    scenes.sign_in("later", clerk_token)
    saved = bunches_lost("later")
    expect 1 < saved < 100
    expect confirmed <= saved <= confirmed + 1
  })
}
