# Banana Ribbon Harvest Drafts

This is a server that helps a banana plantation decide which bunches to cut for each shipment.

Growers tie a colored ribbon on each new bunch to mark its week, and reuse the colors in rotation. Clerks tell the server how many bunches were tagged in each field, how many were lost, and how warm each day was. From those it drafts a shipment, by picking mature bunches, oldest first, within the grower's age limit for that voyage. A manager can look at the cutting orders and their effect on the coming weeks, and then commit the draft. A shipment can be amended until it's cut, and then a clerk records its harvest.

## Running it

These commands build the server, make a token for a manager called ana, and start a practice plantation on a fixed date:

    stet build
    ANA=$(od -An -N16 -tx1 /dev/urandom | tr -d ' \n'); echo "$ANA"
    TOKENS="ana:$ANA" tmp/main --listen 127.0.0.1:7070 --managers ana --data practice --today 2027-01-07

`TOKENS` has a `name:token` for each of the staff, separated by commas, and those who aren't in `--managers` are clerks. Records are kept in `./data`, or in the folder that `--data` names. `--today` fixes the date, for practice. It needs `--data`, or the server exits with 2, so name a folder that isn't the real one. Without `--today`, the date is the machine's, in its time zone. Nothing is encrypted, so use a network that you trust, or a tunnel.

## A first shipment

In another terminal, connect with `nc 127.0.0.1 7070`, and type what follows each `>`. The other lines are the server's replies. To run the example again, stop the server and remove the folder `practice` first.

Sign in, and give the grower's settings. Here a bunch from the field north fills 1.25 boxes, and four colors take turns. Fruit may be 98 days old for a voyage of up to 10 days, and 87 days old for one of up to 20.

    > LOGIN the-token-that-was-printed
    OK role=manager today=2027-01-07
    > FIELD north 1.25
    OK
    > RIBBONS 2026-W41 red blue white green
    OK
    > LIMITS 10:98 20:87
    OK

Load three weeks' bunches, a loss of four, and one day's low and high temperatures. Then open a cursor on the red bunches, and fetch its rows. The two red weeks are kept apart.

    > TAG north 2026-W41 red 100
    OK
    > TAG north 2026-W42 blue 120
    OK
    > TAG north 2026-W45 red 110
    OK
    > LOSS north 2026-W41 red 4 slip=ana-1
    OK
    > TEMP 2027-01-06 22.5 31
    OK
    > OPEN reds BUNCHES color=red
    OK total=2 columns=week,color,field,age,warmth,standing,assigned
    > FETCH reds 10
    OK rows=2 left=0
    2026-W41 red north 94 1128.75 96 0
    2026-W45 red north 66 792.75 110 0

Draft a shipment called antwerp, of 200 boxes, to be cut tomorrow for a voyage of 9 days. `unread_days` is the number of past days whose temperatures the server had to guess. Look at the cutting orders, and at the boxes that would be left for the coming weeks, and then commit.

    > DRAFT antwerp 2027-01-08 200 9
    OK max_age=98 orders=2 bunches=160 boxes=200.00 short=0.00 unread_days=93
    > OPEN cut ORDERS
    OK total=2 columns=week,color,field,age,warmth,bunches,boxes,lookalikes,warning
    > FETCH cut 10
    OK rows=2 left=0
    2026-W41 red north 95 1140.75 96 120.00 1 none
    2026-W42 blue north 88 1056.75 64 80.00 0 none
    > OPEN weeks OUTLOOK 3
    OK total=3 columns=date,ready_before,ready_after,expiring_before,expiring_after
    > FETCH weeks 10
    OK rows=3 left=0
    2027-01-08 270.00 70.00 120.00 0.00
    2027-01-15 150.00 70.00 150.00 70.00
    2027-01-22 137.50 137.50 0.00 0.00
    > COMMIT antwerp
    OK

Now 20 of the shipment's red bunches fall, and the ship comes a day early. Record the loss, and amend the shipment to be cut today. The amendment makes up the loss with blue bunches.

    > LOSS north red 20 antwerp slip=ana-2
    OK week=2026-W41
    > AMEND antwerp 2027-01-07 200 9
    OK max_age=98 orders=2 bunches=160 boxes=200.00 short=0.00 unread_days=93 kept=140 added=20 freed=0
    > OPEN news CHANGES
    OK total=1 columns=week,color,field,before,after,reason
    > FETCH news 10
    OK rows=1 left=0
    2026-W42 blue north 64 84 added
    > COMMIT antwerp
    OK

The crew cuts 160 bunches. Record the harvest with that number, and every bunch that was tagged is accounted for.

    > HARVEST antwerp 2027-01-07 160
    OK
    > COUNT
    OK groups=3 tagged=330 standing=146 assigned=0 harvested=160 lost=24
    > QUIT
    OK

## The protocol

A request is a line of words, and the first has to be `LOGIN token`. The reply is `OK …` or `ERR word explanation`. If it has `rows=N`, that many lines follow. A refused request changes no records.

**Clerks should end every `LOSS` and `FOUND` with a new slip,** as in `slip=luis-17`. After `ERR maybe_saved` or no reply, send the same line again. It counts once, and the reply is `OK repeated=yes` if it was already saved. That's so whatever has since become of its group or shipment. Any other request with that slip gets `ERR slip_used`, which comes ahead of every refusal but `syntax`. A refused request doesn't use its slip up. Both commands and all the staff share one set of slips, which is kept for good, so begin yours with your name.

Without a slip, a `LOSS` or `FOUND` that's sent twice counts twice. So after `ERR maybe_saved` or no reply to any write that has no slip, check the records before you send it again. A write that got no reply may still be waiting for the disk, so first get an `OK` for a harmless one, such as repeating a `TEMP`.

You may send many lines at once. Each is answered before the next is run, and one that's refused doesn't stop the rest. Read all the replies before you hang up, or you won't know which lines were run.

A *group* is the bunches that were tagged in one field in one ISO week. Groups are listed and cut by week, and then by the name of their field. Names have 1 to 32 of `a-z`, `0-9`, `-` and `_`. Ages and voyages are in days, and temperatures in °C.

| For managers | |
|-|-|
| `FIELD name boxes-per-bunch` | Adds a field, or changes its expected yield |
| `RIBBONS first-week color...` | Sets the rotation of colors from that week on |
| `MATURITY base degree-days usual` | A day's warmth is its mean's excess over `base`, and fruit is mature at `degree-days`. `usual` is the mean of a day with no reading. It starts as `14 900 26` |
| `LIMITS voyage:age...` | Sets the oldest fruit for voyages of up to each length |
| `COMMIT shipment` | Saves the draft or amendment, and assigns its bunches. It's refused as `stale` if planning it again would give other orders or another limit, and as `short` if it doesn't fill the shipment |
| `CANCEL shipment` | Removes a shipment that isn't cut yet, and frees its bunches |

| For everyone | |
|-|-|
| `TAG field week color bunches` | Loads a new group |
| `RECOUNT field week color bunches` | Corrects the number that was tagged. 0 removes the group |
| `LOSS field [week] color bunches [shipment] [slip=name]` | Records a loss of standing bunches, or of those assigned to that shipment. See below for leaving the week out |
| `FOUND field week color bunches [shipment] [slip=name]` | Takes back a loss. The bunches are standing again, or back in that shipment. See below |
| `TEMP date low high` | Records or corrects a day's temperatures |
| `HARVEST shipment date [bunches]` | Records that its orders were cut. See below for the number |
| `DRAFT shipment cutting-date boxes voyage` | Plans a shipment, in place of the session's last draft. It holds no bunches |
| `AMEND shipment cutting-date boxes voyage` | The same for a waiting shipment, starting from its orders. See below |
| `ROLLBACK` | Drops the draft or amendment |
| `COLOR week`, `WARMTH week`, `COUNT [filters]` | Give a week's color, its warmth so far, and the totals of some groups |
| `OPEN cursor query`, `FETCH cursor rows`, `CLOSE cursor` | Read a query's answer, as it was at `OPEN` |
| `HELP`, `QUIT` | List the commands and queries, and end the session |

| Query | Its rows |
|-|-|
| `BUNCHES [filters]` | The groups that are on the plants, with today's age and warmth. The filters are `color=`, `field=`, `from=week` and `through=week` |
| `HISTORY [filters]` | What has become of each group |
| `ORDERS [shipment]` | The cutting orders of the draft, or of a shipment. Age and warmth are for the cutting date or today, whichever is later, or for the day that a harvested shipment was cut. `lookalikes` warns the crew of how many other weeks hang in that field with that color. A waiting shipment's `warning` is `too_old` if the age is over its limit, or else `immature` if the warmth is under the current `MATURITY` target. Any other order's is `none` |
| `CHANGES` | Each group whose number of bunches the draft changes, `before` and `after`. The `reason` is `added` for an increase, and otherwise the first of `too_old`, `immature` and `surplus` that applies when the cursor is opened. All of an ordinary draft is `added` |
| `OUTLOOK weeks` | For the draft's cutting day and each week after it, the boxes that are `ready` for such a voyage and those `expiring` within a week, before and after the draft. "Before" is what's standing now, and "after" includes the fruit that an amendment frees. It supposes that nothing else is cut |
| `SHIPMENTS [first-date]` | Each shipment's terms and totals. `cut_by` is the last date on which all its fruit is within its limit, and `too_old` and `immature` count the bunches in orders with each warning. They read `- 0 0` if it's harvested or has no orders left |
| `TEMPS first-date last-date`, `FIELDS`, `SETTINGS` | Those records |

### A loss without its week

`LOSS north blue 4` looks for the week among north's blue bunches that are still on the plants, standing or assigned. If a shipment is named, it looks in that shipment's orders instead. The loss is recorded as if that week had been typed, and the reply is `OK week=2026-W42`. `TAG`, `RECOUNT` and `FOUND` always need the week.

Colors come round again, and the server never guesses. If it finds more than one week, the loss is refused, even if only one of them has enough bunches, or any standing, since the fallen ones may be the other's. Find out which it was, and send the line with that week, unless the fallen bunches are already recorded as harvested:

    > LOSS north red 4
    ERR ambiguous give the week, which could be 2026-W41 or 2026-W45

A report can come in after its fruit was cut. So when no shipment is named, a week that was *just cut* counts as one of those weeks too. That's one with bunches of that field and color in a shipment whose harvest is dated seven days ago or later. **A report that's later than that needs its week,** or it will be taken from the next week with that color. If the bunches that fell are already recorded as harvested, don't enter the loss at all.

After `syntax` and `slip_used`, it's refused as `no_shipment`, `harvested`, `no_group` (no such bunches on the plants, or in that shipment), `ambiguous` or `too_few`, in that order. Without a shipment, only standing bunches can be lost.

With a slip, the same line sent again gets just `OK repeated=yes`, whichever weeks it would now find. A line with a week and a line without one are different requests.

### Putting a loss back in its shipment

If a clerk types `LOSS north red 40 antwerp` for 4, then `FOUND north 2026-W41 red 36 antwerp` puts the 36 back in antwerp's order, at the yield that they had. That works until the shipment is harvested, even after its cutting day or if the order was emptied.

After `syntax` and `slip_used`, it's refused as `no_shipment`, `harvested`, `no_group`, `wrong_color`, `too_few` or `too_old`, in that order. It's `too_few` for more than the group has lost, or more than this shipment has lost from it since its last commit and not got back. It's `too_old` if the fruit would be over the shipment's limit on its planned date.

### Giving the number that was cut

**End every `HARVEST` with the number of bunches that the crew cut.** A harvest is final, and the orders may have changed since the crew got them. If the number isn't the orders' total, the harvest is refused:

    > HARVEST antwerp 2027-01-08 120
    ERR wrong_count that shipment's orders add up to 80

Only the total is compared, so it won't notice an amendment that swapped some bunches for as many others. The number may be 0, and `wrong_count` comes after every other refusal. Without a number, the orders are recorded as they stand.

### A loss that's reported after its harvest

**Enter a shipment's losses before its harvest.** Bunches that are recorded as harvested stay so, and a loss of them that's reported afterward isn't entered. Clerks shouldn't send it. A `LOSS` with its week would come out of that week's standing bunches, and write off good fruit. It's only refused, as `too_few`, if there aren't enough of those.

### Amending a shipment

`AMEND` works on any waiting shipment, even one that's overdue or has no orders left. The date may move either way, and the terms may all stay the same. After `syntax`, it's refused as `no_shipment`, `harvested`, `past`, `too_far` or `no_limit`, in that order.

Fruit is *fit* if it will be mature on the new date, and within the current limit for the new voyage. Every bunch counts at its field's current yield. Starting from the shipment's orders, an amendment:

1. frees the bunches that aren't fit, and keeps the others, even if older fruit is standing;
2. adds fit standing bunches, by week and then by field, while it's short;
3. frees a bunch of its last order, while it would still be full without it.

The reply is `DRAFT`'s, followed by the bunches `kept`, `added` and `freed`. The amendment is now the session's draft, which `ORDERS`, `CHANGES` and `OUTLOOK` show. `ORDERS shipment` and `SHIPMENTS` show the old shipment until a manager's `COMMIT` replaces it, in one step. Freed bunches are then standing again, even if they're too old.

`COMMIT` and the draft's queries are refused as sending that `AMEND` again would be. Otherwise they're `stale` if the saved shipment's terms, limit or orders have changed, or if amending again would give other orders or another limit. An order's yield is part of it, so a new yield for one of them is enough. After those checks, `COMMIT` refuses a `short` amendment, and the shipment stays as it was.

## What's proved

A grower can rely on these things, which are proved for any series of counts, losses and shipments:

- **Every bunch is accounted for.** It's standing, assigned, harvested or lost, and it's never promised to two shipments.
- **Weeks that share a color are kept apart.** A count changes only the week and field that it's for. A loss without a week changes nothing if the records show two weeks that it could be from.
- **No shipment has fruit that's over its age limit** on its recorded cutting date.
- **A draft takes the oldest fruit** that's within the limit and expected to be mature, and no more than it needs. It holds no bunches until a manager commits it, and it's then saved exactly as it was drafted.
- **A `LOSS` or `FOUND` with a slip counts once at most,** however often it's sent.

The proofs cover the records, and the operations that plan and change them. They don't cover reading a request or printing its answer. The proved rules follow in full. After them come [where the proofs stop](#where-the-proofs-stop) and [what's only tested](#whats-only-tested).

### The records

These hold for a new plantation and after every write, including any kind that's added later:

- In every group, the bunches tagged equal those standing, assigned, harvested or lost.
- No bunch is promised to two shipments. A group's assigned bunches are exactly those in the waiting shipments' orders, and its harvested ones those in the harvested shipments'.
- Each group has the color that the rotations give its week, and never changes it.
- No shipment has fruit that's over its age limit on its recorded cutting date. That's the planned date until it's harvested, and then the date given to `HARVEST`. An overdue shipment's fruit can still grow too old while it waits, and then gets a warning.
- A waiting shipment has the grower's current limit for its voyage, and a longer voyage never has a higher limit.
- A harvested shipment has the limit that was in force when its harvest was recorded, and never changes.
- A used slip is never freed, or given to another request.

The rules here on orders and counts, colors, the grower's limit, harvested shipments and keeping slips are also checked at run time, on the rows that each write affects. Nothing is saved if one is broken, and a test trips each check.

### Drafts and amendments

Fruit is *fit* if it's within the limit on the cutting date, and expected to be mature by then. That counts the `usual` temperature for each day with no reading, so a cold spell can still leave it immature.

- **A draft** has the grower's limit, and takes only fit, standing fruit, at the current yields. It goes by week and then by field, and passes over none. It's short only if there's no more, and stops at the bunch that fills the shipment.
- **An amendment** has the grower's limit, and only fit fruit that's standing or is the shipment's own, at the current yields. Its orders go by week and then by field, with one for each group and none empty. It's short only if there's no more, and would be short without its last bunch. It adds fruit oldest first. It frees a fit bunch only from the end of its orders, and only if it's full without it.
- **Either one is refused** only for a date out of range, a voyage with no limit, or its name, which must be new for a `DRAFT` and a waiting shipment's for an `AMEND`. The session then holds no draft. Otherwise it holds one for the terms that it asked for.
- **A commit** saves the session's draft or amendment exactly, assigns just its bunches, frees the rest of the old shipment's, and changes nothing else. What it saves is full, and meets the rules above by the records at that moment. A full one that would be planned the same again is accepted.
- **An amendment's commit** replaces a shipment only if that has the terms, limit and orders that it had at the `AMEND`. Amending straight afterward on the same terms gives the same orders.

### Counts and losses

- **`TAG`** sets the number tagged. It's accepted exactly when the field is known, the week has begun and has that color, and there's no such group yet.
- **`RECOUNT`** sets the number tagged, and **`LOSS`** and **`FOUND`** move just the number given. With a week, each needs that group, its color and enough bunches to move. Apart from the next rule, nothing else stops them but a used slip.
- **Naming a shipment** needs it to be waiting. A `LOSS` comes out of its order, and a `FOUND` goes back in at the same yield. For a `FOUND`, the shipment must have lost that many since its last commit and not got them back, and the fruit must be within its limit on its planned date.
- **No other week or field changes** by any of these, whatever the colors.
- **A `LOSS` without a week** could be from any week with such bunches in the named shipment's orders. If it names none, it could be from any that's on the plants or was just cut. If there are two such weeks, nothing changes. It's accepted exactly when there's one, and the loss would be accepted with that week, and it then leaves the same counts and orders as if that week had been typed. A used slip comes before all this.
- **A slip** is used up by the `LOSS` or `FOUND` that's accepted with it, and not by one that's refused. A request with a used slip changes nothing. It succeeds as a repeat if it's the same as the first, and is otherwise refused as `slip_used`.

### Shipments, settings and the server

- **No write but a commit** leaves a shipment with more of a group than its manager last committed.
- **A waiting shipment's order has no warning** exactly when its fruit is fit on the cutting date or today, whichever is later. It's `too_old` exactly when the fruit is over the limit then. A harvested order has none, and `cut_by` is the last date for which the limit allows a harvest.
- **A cancel or a harvest** frees or harvests just that shipment's bunches. Each is accepted exactly when the shipment is waiting and, for a harvest, the date given isn't early, in the future or past the limit, and any number given is the orders' total. A harvest that's accepted with a number records exactly that many bunches.
- **`LIMITS`** is refused exactly when it would leave a waiting shipment with no limit, or over its limit on its planned date. So it can be accepted even though it makes an overdue shipment too old to cut today.
- **`RIBBONS`** is refused exactly when it would change a tagged week's color, **`FIELD`** only for a 1,001st field, and **`TEMP`** only for a day that's still to come. Neither these nor `LIMITS` changes any counts or orders.
- **Only a manager's request** to commit, cancel or change the grower's settings is run.
- **With `--today`,** the only records that the server opens are those in the folder that `--data` names.
- **A write only succeeds** once the store has confirmed it, and drafts and queries save nothing.

### Where the proofs stop

- They take the store's word for what its tables hold, and that it keeps what it confirms and discards what's refused.
- "Accepted" means that the plantation's rules don't refuse it. The proofs don't rule out a panic, a failed save, or a false alarm from one of the checks that are made at run time. Each of those fails the request.
- They start from an empty plantation. Records that an earlier version saved aren't compared with each other at startup.
- They trust today's date, the role that sign-in found, and what the staff enter, such as the date of a cut.

## What's only tested

Whatever isn't listed above is only tested. That includes:

- **Reading a request,** and passing it to the right operation with the right values.
- **What replies and cursors show,** including the outlook, `CHANGES`, `unread_days`, the bunches kept, added and freed, and the totals of warned bunches in `SHIPMENTS`.
- **Which refusal is given,** apart from `slip_used`.
- **Crashes and races.** The tests have sessions act at once, and check that a crash leaves a shipment all old or all new, and loses no confirmed write or slip.
- **Two details of orders.** An amendment stops adding as soon as it's full, rather than swap kept fruit for older. An emptied order that's put back returns to its place in the list.
- **Sign-in, the calendar and what `MATURITY` changes,** and how the server refuses to start with `--today` and no `--data`.

One test sends every kind of write, at random, to the server and to a model that follows each bunch, while two managers hold drafts and amendments. After each step it compares the reason for any refusal, `HISTORY`, `BUNCHES`, `SHIPMENTS`, `ORDERS`, `CHANGES` and `OUTLOOK`, and it compares the records again after a power failure.

Three scripts run the built server. test/largest.py runs a shipment of 52,000 orders through it, amends it, records losses from it with and without their weeks, puts some back, and harvests it. test/practice.py checks which folders it makes, and test/readme.py types in the first shipment above.

To check all this yourself, run `stet prove --thorough`, and then `stet test --thorough --scripts`.
