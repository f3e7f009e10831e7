# Notes

## Open questions
SPEC.md is a brief. These are the guesses that the owner is most likely to want changed.
- **Which letters?** `A` is cultivated, `B` wild, `H` both and `-` unknown, as in most mapping
  software. Any other is refused, and not taken for unknown.
- **What is a lone letter?** A reading whose nearest known neighbors, one on each side and on the
  same chromosome, agree with each other and not with it.
- **How much support is enough?** Two different readings of `B` or `H`, one at or before the target
  and one at or after it, with no `A` between them. So a lone letter can stop a recommendation, but
  can't earn one. There's no limit on how far from the target the two may be.
- **Can one `A` end the drag?** Yes, if it isn't lone, and an `A` between an `H` and a `B` isn't. So
  with the target in the middle, `BBBAHHHHABBB` ranks above `AAHHHHHHHHAA`, though its two `A`s may
  well be errors. The alternative is that `drag_max` only stops at a segment of two or more `A`s.
- **Do two wild copies count double?** No. `B` and `H` both count as wild material, base for base.
- **Is a file with no seedlings a mistake?** No. `rank` says that none is recommended, and exits
  with 0. It does that too if the program that was to fill its pipe failed.

## Rules that must always hold
1. A seedling is recommended only if known readings support the wild region at the target.
2. A change of parent is reported as lying between two known positions, on one chromosome.
3. Segments and counts equal those from a plain scan, one letter at a time.
4. A lone letter is always flagged, and never makes a segment of its own.
5. No seedling is ranked above one with less wild material around the target, taking the worst that
   each one's segments allow.
6. A row that doesn't fit the map is refused. It's never skipped or shifted.

## Other rules
- A chromosome's first and last known readings are never lone, so a segment there may have only one.
- Lone letters are judged by the readings as given. In `AAHAHH` both middle letters are lone, and the
  change lies between the second letter and the fifth.
- Amounts of wild material ignore lone letters, and stop at each chromosome's outermost tested
  positions. Unknowns inside a cultivated segment count as cultivated, and all others as wild.
- Seedlings that tie stay in the order of the input, as do those that aren't recommended.
- A target has to lie within its chromosome's tested positions, and includes both its ends.
- If no seedling is recommended, `rank` says so on standard error, and exits with 0.
- At a bad row, `rank` prints no table, while `segments` has already printed the rows before it.
- A file whose size or time changes while it's read is refused with exit code 2, even if it only
  grew. `segments` may have printed lines by then. One that's replaced by another is read to
  its end.
- Two seedlings can't share a name. Names are compared byte for byte, so `chr1` and `Chr1` differ.
- A seedling's or a chromosome's name is one word of UTF-8 with no invisible character, such as a
  no-break space or a zero-width joiner. A byte order mark is only allowed at the start of a file.
- Blank lines are skipped. There are no headers or comments, since a plant may be named `#12`.
