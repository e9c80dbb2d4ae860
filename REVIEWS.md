# Reviews

## 2027-01-08, at b3736d4

**No bug was found.** There are five gaps for the owner to decide on.

### What was tried
All of it was on the built server.

- **Rules.** 60,000 random requests, compared with a new model, with kills and changes of date between them. They crossed week 53 and a leap day, and had names such as `7` and `slip`. Every reply agreed, as did `HISTORY`, `BUNCHES`, `SHIPMENTS`, `ORDERS`, `CHANGES` and `OUTLOOK`.
- **Input.** Odd numbers, dates and bytes, both forms of `LOSS`, misplaced slips, reversed ranges, the longest line, a line cut off by a hang-up, time zones, and the date set to 2000 and to 2999.
- **Callers.** Wrong tokens, a clerk sending managers' commands, 1,500 silent strangers, and eight sessions committing amendments at once. Eight sessions sent the same 117,000 slips through 30 kills and stops, and each counted once.
- **The store.** A second server, a linked folder, failing writes, files replaced while in use, and the previous version's records and slips. None lost a confirmed write. A damaged log is refused at startup, unless it has only lost its end after a crash. Then the server drops those writes, and logs that it did.
- **Size.** With 260,000 groups and a shipment of 52,000 orders, no request took a second by itself. 1,000 losses in a row from that shipment grew the data to 4.4 GB, which fell to 6 MB within a minute. `LIMITS` failed at 1.6 million waiting orders and changed nothing, which the owner has already accepted.

### For the owner to decide
Each starts from this, on 2027-01-07, which gives antwerp 100 red bunches and 20 blue:

    FIELD north 1.25
    RIBBONS 2026-W41 red blue white green
    LIMITS 10:98 20:87
    TAG north 2026-W41 red 100
    TAG north 2026-W42 blue 120
    DRAFT antwerp 2027-01-08 150 9
    COMMIT antwerp

1. **A loss by color that's entered late can go to the wrong week.** Send `TAG north 2026-W45 red 110`. Four of W41's bunches fall, but the report reaches the clerk after `HARVEST antwerp 2027-01-08`. Both forms with the right week are refused, as `harvested` and `too_few`. `LOSS north red 4` gives `OK week=2026-W45`, so four good bunches are written off, and the fallen ones stay harvested. That's the ticket's rule, and the week in the reply is the only sign. Should a week that was just cut still make it `ambiguous`?
2. **A harvest can't be corrected, and doesn't say which orders it recorded.** On 2027-01-08 the crew cuts all 120 bunches, while a manager commits `AMEND antwerp 2027-01-08 100 9`. `HARVEST antwerp 2027-01-08` gives just `OK`, and records 80. The other 40 are standing, and the next draft orders them cut again. Should `HARVEST` take the number that was cut, or reply with it?
3. **A cut that was made too late can't be recorded under the grower's limit.** On 2027-01-12, `HARVEST antwerp 2027-01-12` is `too_old`, and the cut bunches stay assigned. It takes a false date, or raising `LIMITS` for a moment, and the shipment then shows no warning. Is that how such a cut should be entered?
4. **`LIMITS` judges an overdue shipment by its planned date.** On 2027-01-10, antwerp can still be cut until 2027-01-11. `LIMITS 10:95 20:87` gives just `OK`, since the red bunches were 95 days old on 2027-01-08. They're now `too_old`, and `HARVEST antwerp 2027-01-10` is refused. That suits a shipment that was cut on time and isn't recorded yet. But NOTES.md says that new limits are refused while a waiting shipment would break them. Should today count, as it does in `ORDERS`?
5. **A lower yield doesn't show that a shipment will be short.** After `FIELD north 1`, antwerp's 120 bunches are expected to fill 120 boxes. `SHIPMENTS` still says 150.00 boxes and 0.00 short, and only an `AMEND` shows that it needs 30 more bunches. NOTES.md says so, but a change in warmth gets a warning. Should this?

The other gaps that are named behave as the owner has settled, or are already questions in NOTES.md. Those tried were a loss sent twice without a slip, cutting immature fruit, `RIBBONS` dropping later rotations, and `ambiguous`.

## 2027-01-08, a second review, at ede3132

**One small bug was found,** and two more gaps for the owner. No records were lost or miscounted.

### Bug: a draft with no orders says that it guessed no temperatures
In a new plantation, on 2027-01-07, with no `TEMP` loaded:

    FIELD north 1.25
    RIBBONS 2026-W41 red blue white green
    LIMITS 10:98 20:87
    TAG north 2026-W44 green 100
    DRAFT antwerp 2027-01-08 100 9

- **The right answer** has `unread_days=73`. NOTES.md says "A draft says how many past days it had to guess", and this one turned the green bunches down as immature on 73 guessed days. `WARMTH 2026-W44` gives that number, and so does the same draft for a day later.
- **The program gave** `OK max_age=98 orders=0 bunches=0 boxes=0.00 short=100.00 unread_days=0`. That tells the manager that every reading is in, and that no fruit will be ready. But the guess decided it: after `TEMP date 23 31` for each day from 2026-10-26 to 2027-01-06, the same draft is full.
- **`AMEND` does it too.** With no readings, commit `DRAFT antwerp 2027-01-09 100 9`. `AMEND antwerp 2027-01-08 100 9` then ends `unread_days=0 kept=0 added=0 freed=80`, and `CHANGES` calls all 80 `immature`.

It was only seen in drafts with no orders, which can't be committed. The model in src/plain.tests also expects 0 for those.

### What was tried
All of it was on the built server, where the first review didn't look.

- **Dates.** Midnight passing while sessions held drafts, an amendment and a cursor. The date set back to before every tagged week.
- **Callers.** 1,500 races of `COMMIT`, `HARVEST`, a loss by color, and `CANCEL` or `LIMITS` on one shipment. 2,000 long queries while a shipment of 52,000 orders was amended back and forth, and each added up to its old or its new total. Forty 52-week outlooks at once didn't hold up a write.
- **Input.** Batches that end in a half-close, CR LF, a line left half typed, names that begin with one another, and 13 odd settings of `TOKENS` and `--managers`.
- **The store.** Records from the first version and from the one that added slips, after a stop and after a kill. Those versions refuse today's records, and leave them whole. Ten copies of the folder, taken during writes, each opened with all that had been confirmed.
- **Size.** With 30,000 waiting shipments, the slowest request took a second. With `STET_MEMORY=128M`, 2.8 million slips were saved and survived a kill, but only two sessions fit at once.

### For the owner to decide
Each starts from the first review's setup, in which antwerp has 100 red bunches and 20 blue, to be cut on 2027-01-08.

1. **A mistyped loss can't be put back in a shipment after its cutting day.** The crew cuts on time. On 2027-01-09 the clerk enters the losses first, as NOTES.md says, but types `LOSS north red 40 antwerp` for 4. `FOUND north 2026-W41 red 36` makes the 36 standing, and `AMEND antwerp 2027-01-08 145 9` is refused as `past`. After `HARVEST antwerp 2027-01-08`, those 36 cut bunches are still standing, and `DRAFT ghent 2027-01-09 45 9` orders them cut again. Amending to today gets them back, if they're still within the limit, but the true date is then refused as `too_early`. Should `FOUND` be able to name a shipment?
2. **Practice with `--today` changes the real records.** It uses `./data` too, unless `--data` is given. With `--today 2027-02-01`, send `TEMP 2027-01-20 10 12` and `HARVEST antwerp 2027-01-11`. Back on 2027-01-07, the server starts with no warning of either. Antwerp is harvested for good, on a day that's still to come, and correcting the reading is refused as `future`. Should `--today` need its own `--data`?
