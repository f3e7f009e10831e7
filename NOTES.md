# Notes

## Open questions
None.

## Rules that must always hold
1. A seedling is recommended only if known readings support the wild region at the target.
2. A change of parent is reported as lying between two known positions, on one chromosome, with or
   without a region.
3. Segments and counts equal those from a plain scan, one letter at a time. A region never changes
   what a letter is taken for: its segments and their counts are those of a plain scan of the whole
   chromosome, cut to the region.
4. A lone letter is always flagged, unless it's outside the region that's listed, and never makes a
   segment of its own.
5. In `rank`, no seedling is ranked above one with less wild material around the target, taking the
   worst that each one's segments allow.
6. A row that doesn't fit the map is refused. It's never skipped or shifted.
7. A single `A` with wild readings on both sides never makes a cultivated segment, and never ends a
   plant's drag.
8. A seedling is selected only if known readings support every target, and the most drag that its
   segments allow meets the limits.
9. The printed shares enclose every share that a seedling's segments allow.
10. No selected seedling is above one with a greater least share.
11. `--region` never cuts a `change`. One that shares a base with the region is listed whole, with
    all its counts.
12. A side meets a limit only if a cultivated segment, or a target that isn't `recommended`, is seen
    to end the wild stretch in that direction.
13. A file that changes while it's read is never passed as good, and never blamed for a mistake.

## Other rules
- Any letter but `A`, `B`, `H` and `-` is refused, and not taken for unknown.
- A reading is lone if its nearest known neighbors, one on each side and on the same chromosome,
  agree with each other and not with it. An `A` is also lone between a `B` and an `H`, in either
  order. An `H` between `A` and `B`, or a `B` between `A` and `H`, is a segment of one reading.
- A chromosome's first and last known readings are never lone, so a segment there may have only one.
- Lone letters are judged by the readings as given. In `AAHAHH` and `AAHABB` both middle letters are
  lone, and the change lies between the second letter and the fifth.
- Verdicts go by the readings as given too, so an `A` at the target stops a recommendation, lone or
  not.
- In drag and `elsewhere_max`, `B` and `H` count the same as wild material, base for base.
- Those amounts ignore lone letters, and stop at each chromosome's outermost tested positions.
  Unknowns inside a cultivated segment count as cultivated, and all others as wild.
- In `select`, a side's drag also stops just short of the next target on its chromosome, whatever
  that one's verdict. So a wild stretch that joins two targets counts toward the drag of each.
- The cultivated share counts two copies of every base from each chromosome's first tested position
  to its last, targets included. A `cultivated` segment has 2 cultivated copies, a `both` 1 and a
  `wild` 0, ends included, whatever unknowns and lone letters it holds. Strictly inside a change,
  the number lies between those of its two segments. Anywhere else it's from 0 to 2.
- The least share is rounded down and the most up, exactly. `select` orders by the least before it's
  rounded, so two seedlings that print the same may not be a tie.
- Seedlings that tie stay in the order of the input, as do those that aren't recommended or
  selected.
- A target has to lie within its chromosome's tested positions, and includes both its ends.
- Two targets that share a base "overlap", and are refused with exit code 2. They may be adjacent.
- A line is in a region if any base from its `from` to its `to` is. So a change is listed even if
  just one of its two known positions is inside.
- A change's `lone` count includes its lone letters outside the region, though those get no line.
- A region's ends can be up to 2^63 - 1, as a position can. A larger one is badly written.
- Giving an option twice is a wrong argument, even with the same value. `select` takes several
  `--target`s.
- A limit on drag can be up to 2^63 - 1, as a position can. A larger one is a wrong argument.
- If there are seedlings and none is recommended, `rank` says so on standard error, and exits with
  0. So does `select` if none is selected.
- Input that's empty or has only blank lines, with or without a byte order mark, "lists no
  seedlings", and exits with 1. `rank` and `select` print nothing then, and `segments` only its
  header.
- At a bad row, `rank` and `select` print no table, while `segments` has already printed the rows
  before it.
- A file whose size or time changes while it's read is refused with exit code 2, even if it only
  grew. `segments` may have printed lines by then. One that's replaced by another is read to
  its end.
- The map may change once it has been read. Standard input that's partly read, or open for writing
  too, can't change from the start of the run, since its place in the file could then be wrong.
- Two seedlings can't share a name. Names are compared byte for byte, so `chr1` and `Chr1` differ.
- A seedling's or a chromosome's name is one word of UTF-8 with no invisible character, such as a
  no-break space or a zero-width joiner. A byte order mark is only allowed at the start of a file.
- Blank lines are skipped. There are no headers or comments, since a plant may be named `#12`.
