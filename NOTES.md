# Notes

## Open questions about the spec
- **How old is a group?** A ribbon only gives the week. Age and warmth are counted from that week's Monday, so no bunch is older than its group. One that was tagged late in the week has up to six days less warmth than its group.
- **What does a day with no temperature count for?** The grower's usual temperature, whether the day is still to come or a clerk missed it. A draft says how many past days it had to guess.
- **What if the grower lowers an age limit after a commit?** The new limits apply to every shipment that isn't cut yet. They're refused while such a shipment would break them, so the manager has to cancel it first.
- **May a shipment be committed short?** No. The draft says how many boxes there are, and the manager can draft that many.
- **Does a box yield depend on age?** Not here. Each field has one expected number of boxes per bunch.

## Rules that must always hold
1. The bunches that were tagged always equal those standing, assigned, harvested or lost.
2. Groups from different weeks are never confused because they share a color.
3. No shipment receives fruit that would be older than its limit on the cutting day.
4. A draft takes only mature fruit, oldest first, and no more than fills the shipment.
5. No bunch is promised to two shipments.
6. Nothing changes until a manager commits, and what's committed is exactly what the draft showed.
7. What the server has confirmed is never lost.
