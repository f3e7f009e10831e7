# Parent Segment Finder

`segfind` finds which stretches of each seedling's chromosomes came from which parent, and picks the
plants that have a wanted wild region with the least else from the wild parent.

    stet build -o tmp/segfind

## Input
- **The map** has a line for each tested position, such as `chr1 1000`. Positions are whole numbers
  of bases. List each chromosome's together, in rising order.
- **The seedlings** have a line each, such as `p1 AAHHHH-AAHAA`: a name, and a letter for each line
  of the map. `A` is cultivated, `B` wild, `H` both and `-` unknown. Give `-` as the file to read
  standard input.

Both commands print tab-separated tables, which are lined up here. They exit with 1 for a mistake in
a file, and with 2 for a wrong argument, a file that can't be read or output that can't be written.

## Listing segments
    $ head -1 example/seedlings.txt | tmp/segfind segments example/map.txt -
    seedling  chromosome  kind        from  to    agreeing  unknown  lone
    p1        chr1        cultivated  1000  2000  2         0        0
    p1        chr1        change      2000  3000  0         0        0
    p1        chr1        both        3000  6000  4         0        0
    p1        chr1        change      6000  8000  0         1        0
    p1        chr1        cultivated  8000  8000  1         0        0
    p1        chr2        cultivated  1000  4000  3         0        1
    p1        chr2        lone-both   2000  2000  -         -        -

A segment is `cultivated`, `wild` or `both`, from its first reading to its last. A `change` of parent
lies somewhere between its two known positions. A `lone-` letter differs from the known readings on
both sides, which agree, so it's flagged as a probable error and doesn't split a segment. `unknown`
is a chromosome's end with no readings. The three counts include each letter once.

## Picking plants
    $ tmp/segfind rank example/map.txt example/seedlings.txt --target chr1:4000
    rank  seedling  verdict      drag_max  drag_min  elsewhere_max  left_change  right_change
    1     p2        recommended  2998      1000      2000           3000-4000    5000-6000
    2     p5        recommended  4999      4000      0              -            5000-6000
    3     p1        recommended  5998      3000      0              2000-3000    6000-8000
    -     p3        unclear      -         -         -              -            -
    -     p4        cultivated   -         -         -              -            -

The target is a position or a range, such as `chr1:4000-4500`. Add `--top 10` to print only the ten
best that are recommended.

| Verdict | The readings |
|-|-|
| `recommended` | Two different `B` or `H` readings span the target, with no `A` between them. |
| `cultivated` | Two different `A` readings span it, with no `B` or `H` between them. |
| `unclear` | Anything else: a lone letter, a change of parent or too few readings at the target. |

The *drag* is the unwanted wild stretch around the target, in bases. It ends somewhere in
`left_change` and `right_change` (`-` if there's no cultivated segment on that side), so it's given
as a most and a least. Plants are ranked by `drag_max`, and then by `elsewhere_max`, which is how
many other bases may be wild. NOTES.md has the finer rules.

## Speed
The scan compares 64 letters at a time, and holds one row in memory. On one core, 20,000 seedlings
of 50,400 letters (1 GB) took 0.4 s to rank and 0.8 s to list. A million seedlings of 240 letters
took 1.9 s and 4.3 s.

## What's proved, and what's tested
Proved, for every input:
- Given a chromosome's letters, a seedling is recommended exactly when the table above says so, and
  never if it has an `A` inside the target. Only recommended seedlings are ranked.
- Sorting them loses none, and puts none above one with a smaller `drag_max`.
- A row is only accepted if it has as many letters as the map's count of positions, and each
  chromosome's positions rise.

Only tested, against plain versions that take one letter or one base at a time:
- The vector scan, and so the segments, the lone letters, the counts, and that each change lies
  between two known positions. The built program is compared with a plain scan too.
- The amounts of drag and of wild material elsewhere, and the other two verdicts.

Reading the files and the target, cutting a row into chromosomes, breaking ties and printing the
ranking are tested by examples. Indexes and sums that aren't proved are checked at run time.
