# Notes

## Open questions
None.

## Rules that must always hold
1. A seedling is recommended only if known readings support the wild region at the target.
2. A change of parent is reported as lying between two known positions, on one chromosome.
3. Segments and counts equal those from a plain scan, one letter at a time.
4. A lone letter is always flagged, and never makes a segment of its own.
5. No seedling is ranked above one with less wild material around the target, taking the worst that
   each one's segments allow.
6. A row that doesn't fit the map is refused. It's never skipped or shifted.
7. A single `A` with wild readings on both sides never makes a cultivated segment, and never ends a
   plant's drag.

## Other rules
- Any letter but `A`, `B`, `H` and `-` is refused, and not taken for unknown.
- A reading is lone if its nearest known neighbors, one on each side and on the same chromosome,
  agree with each other and not with it. An `A` is also lone between a `B` and an `H`, in either
  order. An `H` between `A` and `B`, or a `B` between `A` and `H`, is a segment of one reading.
- A chromosome's first and last known readings are never lone, so a segment there may have only one.
- Lone letters are judged by the readings as given. In `AAHAHH` and `AAHABB` both middle letters are
  lone, and the change lies between the second letter and the fifth.
- Verdicts go by the readings as given too, so an `A` at the target stops a recommendation, lone or
  not.
- `B` and `H` count the same as wild material, base for base.
- Amounts of wild material ignore lone letters, and stop at each chromosome's outermost tested
  positions. Unknowns inside a cultivated segment count as cultivated, and all others as wild.
- Seedlings that tie stay in the order of the input, as do those that aren't recommended.
- A target has to lie within its chromosome's tested positions, and includes both its ends.
- If there are seedlings and none is recommended, `rank` says so on standard error, and exits with
  0.
- Input that's empty or has only blank lines, with or without a byte order mark, "lists no
  seedlings", and exits with 1. `rank` prints nothing then, and `segments` only its header.
- At a bad row, `rank` prints no table, while `segments` has already printed the rows before it.
- A file whose size or time changes while it's read is refused with exit code 2, even if it only
  grew. `segments` may have printed lines by then. One that's replaced by another is read to
  its end.
- Two seedlings can't share a name. Names are compared byte for byte, so `chr1` and `Chr1` differ.
- A seedling's or a chromosome's name is one word of UTF-8 with no invisible character, such as a
  no-break space or a zero-width joiner. A byte order mark is only allowed at the start of a file.
- Blank lines are skipped. There are no headers or comments, since a plant may be named `#12`.
