# Banana Ribbon Harvest Drafts

A plantation server that keeps count of bunches by weekly ribbon, and drafts each shipment's harvest. It speaks lines of text over TCP. SPEC.md has the brief, and NOTES.md the rules.
