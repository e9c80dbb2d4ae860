# Notes

## Rules that must always hold
1. The bunches that were tagged always equal those standing, assigned, harvested or lost.
2. Groups from different weeks are never confused because they share a color. So a loss without a week changes nothing while it could be from two weeks, whether they're uncut or just cut. One that's accepted changes the counts and orders exactly as it would with the week in its reply.
3. No shipment receives fruit that would be older than its limit on the cutting day.
4. A draft takes only mature fruit, oldest first, and no more than fills the shipment.
5. An amendment starts from its shipment's fit fruit, even if older fruit is standing, and takes a bunch from it only if that bunch is unfit, or the shipment is full without it. Amending again on the same terms, straight after the commit, adds and frees nothing.
6. No bunch is promised to two shipments, and those that an amendment keeps are never open to another.
7. Nothing changes until a manager commits, and what's committed is exactly what the draft showed. A shipment has all of its old terms and orders or all of its new ones, even across a crash.
8. What the server has confirmed is never lost.
9. A waiting shipment's order says `none` exactly when its fruit is mature and within the limit on the first day that it can still be cut.
10. A slip changes the counts once at most, however often and by whomever it's sent, even at the same moment or across a crash. After any `OK` for it, it has changed them exactly once.
11. No `FOUND` leaves a shipment with more of a group than its manager last committed.
12. A harvest that's accepted with a number records exactly that many bunches.

## Other rules
- Age and warmth count from the Monday of a group's week, so no bunch is older than its group, and one that was tagged late in the week has up to six days less warmth. A cutting day's own warmth doesn't count toward that cut.
- Temperatures are for the whole plantation, and a field's yield doesn't depend on its fruit's age.
- `RIBBONS` replaces all the later rotations, so past ones are loaded oldest first, before the weeks after them are tagged.
- A draft or amendment counts its `unread_days` from the Monday of its oldest order's week. With no orders, it counts from the oldest week with bunches that are within the limit, and either standing or the amended shipment's own. It's 0 if there's none.
- A draft ends with its session, or at the next `DRAFT` or `AMEND`, even a malformed one. Its cursors close when it ends.
- Later yields, temperatures and `MATURITY` reach a committed shipment only by an amendment, and so does fruit to replace what it has lost. Until then, `SHIPMENTS` counts its boxes at the old yields, and shows its losses as short. Its `ORDERS` show the warmth as it's now known, but a warning changes no records and stops no `HARVEST`, so cutting immature fruit is the manager's choice.
- Time alone changes no counts. Bunches stay assigned past their cutting day until they're harvested or freed. Standing ones that are too old stay standing until a `LOSS`, and fruit that's cut too late is entered as a loss too.
- A loss that was saved before `FOUND` could name a shipment can't be put back in one.
- A plantation may have 1,000 fields, a group 10 million bunches, and a shipment 100 million boxes, which is 10 billion bunches at most. A cutting day is from today to 365 days ahead. Voyages and age limits go up to 365 days, an outlook to 52 weeks, and dates from 2000 to 2999.
- `LIMITS` fails as `not_saved` while the waiting shipments take over 64 MB, which is about 1.5 million orders.
- A session may have 16 cursors with 100,000 rows in all, and fetch 10,000 at a time. It's closed after 30 idle minutes, or a line of over 4,096 bytes.
