# Notes

## Open questions
SPEC.md is a brief. These are the guesses that the owner is most likely to want changed.
- **Which letters?** `A` is cultivated, `B` wild, `H` both and `-` unknown, as in most mapping
  software. Any other is refused, and not taken for unknown.
- **What is a lone letter?** A reading whose nearest known neighbors, one on each side and on the
  same chromosome, agree with each other and not with it.
- **How much support is enough?** Two different readings of `B` or `H`, one at or before the target
  and one at or after it, with no `A` between them. So a lone letter can stop a recommendation, but
  can't earn one. There's no limit on how far from the target the two may be.
- **Do two wild copies count double?** No. `B` and `H` both count as wild material, base for base.

## Rules that must always hold
1. A seedling is recommended only if known readings support the wild region at the target.
2. A change of parent is reported as lying between two known positions, on one chromosome.
3. Segments and counts equal those from a plain scan, one letter at a time.
4. A lone letter is always flagged, and never makes a segment of its own.
5. No seedling is ranked above one with less wild material around the target, and what the readings
   leave open counts against it.
6. A row that doesn't fit the map is refused. It's never skipped or shifted.
