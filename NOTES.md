# Notes

## Rules that must always hold
1. The bunches that were tagged always equal those standing, assigned, harvested or lost.
2. Groups from different weeks are never confused because they share a color.
3. No shipment receives fruit that would be older than its limit on the cutting day.
4. A draft takes only mature fruit, oldest first, and no more than fills the shipment. An amendment starts from its shipment's fit fruit, even if older fruit is standing.
5. No bunch is promised to two shipments.
6. Nothing changes until a manager commits, and what's committed is exactly what the draft showed.
7. What the server has confirmed is never lost.
8. A waiting shipment's order says `none` exactly when its fruit is mature and within the limit on the first day that it can still be cut.
9. A slip changes the counts once at most, however often and by whomever it's sent, even at the same moment or across a crash. After any `OK` for it, it has changed them exactly once.
10. An amendment takes a bunch from its shipment only if that bunch is unfit, or the shipment is full without it.
11. A shipment has all of its old terms and orders or all of its new ones, even across a crash, and the bunches that it keeps are never open to another shipment.
12. Amending again on the same terms, straight after the commit, adds and frees nothing.
13. A loss that's accepted without a week changes the counts and orders exactly as it would with the week in its reply.
14. A loss that names neither week nor shipment changes nothing while two weeks of its color in its field are on the plants or just cut.
15. No `FOUND` leaves a shipment with more of a group than its manager last committed.
16. A harvest that's accepted with a number records exactly that many bunches.

## Other rules
- Age and warmth count from the Monday of a group's week, so no bunch is older than its group. One that was tagged late in the week has up to six days less warmth.
- A write that names a group by week and color is refused if they disagree. Only a `LOSS` may leave the week out, and only if just one week fits.
- A `LOSS` without a week that finds several weeks is refused as `ambiguous`. That's so even if only one of them has enough bunches, or any standing, since the fallen ones may be the other's.
- A `LOSS` without a week that names a shipment looks only in that shipment's orders. Other weeks of that color in the field don't make it `ambiguous`.
- A new rotation is refused if it would change the color of a tagged week.
- `RIBBONS` replaces all the later rotations, so past ones are loaded oldest first, before the weeks after them are tagged.
- Temperatures are for the whole plantation. Neither they nor a week's count can be loaded ahead of time.
- A day with no reading has the grower's usual temperature, whether it's still to come or a clerk missed it. A draft says how many past days it had to guess.
- A draft or amendment counts its `unread_days` from the Monday of its oldest order's week. With no orders, it counts from the oldest week with bunches that are within the limit, and either standing or the amended shipment's own. It's 0 if there's none.
- A cutting day's own warmth doesn't count toward that cut.
- Yield doesn't depend on age. Each field has one expected number of boxes per bunch.
- Groups of the same week are cut in the order of their fields' names.
- A cutting day is from today to 365 days ahead. A voyage that's longer than any in `LIMITS` is refused.
- A `DRAFT` or an `AMEND` ends the session's last draft, even if it's refused. A draft's cursors close when it ends, and it ends with its session.
- No shipment is committed short. The draft says how many boxes there are, and the manager can ask for that many.
- New limits apply to every waiting shipment. They're refused while one would break them, so the manager has to amend or cancel it first.
- `LIMITS` judges a shipment by its planned date, even if that has passed.
- A new yield reaches a shipment only by an amendment. Until then, `SHIPMENTS` counts its boxes at the old one.
- Later temperatures and `MATURITY` don't change a committed shipment until it's amended. Its `ORDERS` show the warmth as it's now known.
- A warning changes no records and stops no `HARVEST`, so cutting immature fruit is the manager's choice.
- Assigned bunches that are lost aren't replaced until the shipment is amended, unless a `FOUND` puts them back. Meanwhile it shows as short.
- A loss that was saved before `FOUND` could name a shipment can't be put back in one.
- An order's yield is part of it. So a new yield for one of an amendment's orders makes it `stale`, even if it would have the same bunches.
- `CHANGES` gives the reasons that apply when its cursor is opened. A reason that has changed since the `AMEND` doesn't make it `stale`.
- A repeated slip gets `OK repeated=yes` whatever has since become of its group or shipment, and even if its color would now find another week. `slip_used` comes ahead of every refusal but `syntax`.
- A harvest can be late if its fruit was still within the limit, but not early. It's final, so record its losses first.
- Fruit that's cut too late is entered as a loss.
- Bunches stay assigned past their cutting day until they're harvested, or a `CANCEL` or an amendment frees them. Those that are too old stay standing until a `LOSS`.
- A plantation may have 1,000 fields, a group 10 million bunches, and a shipment 100 million boxes, which is 10 billion bunches at most. Voyages and age limits go up to 365 days, an outlook to 52 weeks, and dates from 2000 to 2999.
- `LIMITS` fails as `not_saved` while the waiting shipments take over 64 MB, which is about 1.5 million orders.
- A session may have 16 cursors with 100,000 rows in all, and fetch 10,000 at a time. It's closed after 30 idle minutes, or a line of over 4,096 bytes.
