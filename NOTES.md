# Notes

## Rules that must always hold
Comments in src/ cite these by number.

1. A seedling is recommended only if known readings support the wild region at the target.
2. A change of parent is reported as lying between two known positions, on one chromosome. So
   `--region` never cuts one. If it shares a base with the region, it's listed whole, with all its
   counts.
3. Segments and counts equal those from a plain scan, one letter at a time. A region never changes
   what a letter is taken for: its segments and their counts are those of a plain scan of the whole
   chromosome, cut to the region.
4. A lone letter is always flagged, unless it's outside the region that's listed, and never makes a
   segment of its own. A single `A` with wild readings on both sides is always lone, and never ends
   a plant's drag.
5. In `rank`, no seedling is ranked above one with less wild material around the target, taking the
   worst that each one's segments allow.
6. A row that doesn't fit the map is refused. It's never skipped or shifted.
7. A seedling is selected only if it's recommended at every target, and the most drag that its
   segments allow meets the limits. A side meets a limit only if a cultivated segment, or a target
   that isn't `recommended`, is seen to end the wild stretch in that direction.
8. The printed shares enclose every share that a seedling's segments allow.
9. No selected seedling is above one with a greater least share.
10. A file that changes while it's read is never passed as good, and never blamed for a mistake.

## Other rules
### Input
- Any letter but `A`, `B`, `H` and `-` is refused, and not taken for unknown.
- Blank lines are skipped. There are no headers or comments, since a plant may be named `#12`.
- A seedling's or a chromosome's name is one word of UTF-8 with no invisible character, such as a
  no-break space or a zero-width joiner. A byte order mark is only allowed at the start of a file.
- Two seedlings can't share a name. Names are compared byte for byte, so `chr1` and `Chr1` differ.
- A file that only grows while it's read has still changed. One that's replaced by another hasn't,
  and is read to its end.
- The map may change once it has been read. Standard input that's partly read, or open for writing
  too, can't change from the start of the run, since its place in the file could then be wrong.

### Options
- A target has to lie within its chromosome's tested positions, and includes both its ends. Two
  targets may be adjacent.
- A region's end or a limit on drag can be up to 2^63 - 1, as a position can. A larger one is a
  wrong argument.

### Letters and amounts
- Lone letters are judged by the readings as given. In `AAHAHH` and `AAHABB` both middle letters are
  lone, and the change lies between the second letter and the fifth.
- A change's `lone` count includes its lone letters outside the region, though those get no line.
- In drag and `elsewhere_max`, `B` and `H` count the same as wild material, base for base, and so do
  unknowns outside a cultivated segment. Those amounts ignore lone letters, and stop at each
  chromosome's outermost tested positions.
- In `select`, the next target stops a side's drag whatever its verdict. A wild stretch that joins
  two targets counts toward the drag of each.
- In the cultivated share, each base of a `cultivated` segment has 2 cultivated copies, of a `both`
  1 and of a `wild` 0, ends included. Strictly inside a change, the number lies between those of its
  two segments. Anywhere else it's from 0 to 2.

### Output
- If there are seedlings and none is recommended, `rank` says so on standard error, and still exits
  with 0. So does `select` if none is selected.
- When the seedlings' file is refused, `rank` and `select` print nothing. `segments` has already
  printed its header and the rows before a bad one, and may have printed lines of a file that
  changed.
