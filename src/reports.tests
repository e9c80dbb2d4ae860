import server/scenarios { start }
import ./scenes { outcome, send, sign_in, with_antwerp }

with scenarios

test "a loss that's sent again with its slip counts once" {
  with_antwerp(() => {
    loss = "LOSS north 2026-W43 white 4 slip=a1"
    expect send("clerk", loss) == "OK"
    expect send("clerk", loss) == "OK repeated=yes"

    start(["TOKENS=ana:{scenes.manager_token},rosa:another-token-for-tests"])
    sign_in("rosa", "another-token-for-tests")
    expect send("rosa", loss) == "OK repeated=yes"
    for other in [
      "LOSS north 2026-W43 white 5",
      "LOSS north 2026-W43 white 4 antwerp",
      "FOUND north 2026-W43 white 4",
    ] {
      expect outcome("rosa", "{other} slip=a1") == "slip_used"
    }

    expect send("rosa", "COUNT")
      == "OK groups=2 tagged=220 standing=56 assigned=160 harvested=0 lost=4"
  })
}
