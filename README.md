# Parent Segment Finder

`segfind` finds which stretches of each seedling's chromosomes came from which parent, and picks the
plants that have the wanted wild regions with the least else from the wild parent.

    stet build -o tmp/segfind

## Input
- **The map** has a line for each tested position, such as `chr1 1000`. Positions are whole numbers
  of bases. List each chromosome's together, in rising order.
- **The seedlings** have a line each, such as `p1 AAHHHH-AAHAA`: a name, and a letter for each line
  of the map. `A` is cultivated, `B` wild, `H` both and `-` unknown. Give `-` as the file to read
  standard input.

The commands print tab-separated tables, which are lined up here. They exit with 1 for a mistake in
a file, and with 2 for a wrong argument, a file that can't be read or output that can't be written.
Repeating any option but `select`'s `--target` is a wrong argument. Input with no seedlings is a
mistake, since it usually means that an earlier step failed. A closed pipe, as after `| head`, ends
them quietly with 141.

If a file changes while it's read, they exit with 2 and say only that, even if it seemed to have a
mistake. That includes a file on standard input, even after a script has read its header. A change
can't be told in these cases:
- The file comes through a pipe, as with `cat FILE |` or `<(cat FILE)`.
- It keeps both its size and its modification time, or changes before the command starts.
- It's on standard input, partly read or open for writing too, and the system doesn't let the
  command look at /dev/stdin.

## Listing segments
    $ head -1 example/seedlings.txt | tmp/segfind segments example/map.txt -
    seedling  chromosome  kind        from  to    agreeing  unknown  lone
    p1        chr1        cultivated  1000  2000  2         0        0
    p1        chr1        change      2000  3000  0         0        0
    p1        chr1        both        3000  6000  4         0        0
    p1        chr1        change      6000  8000  0         1        0
    p1        chr1        cultivated  8000  8000  1         0        0
    p1        chr2        cultivated  1000  4000  3         0        1
    p1        chr2        lone-both   2000  2000  -         -        -

A segment is `cultivated`, `wild` or `both`, from its first reading to its last. A `change` of
parent lies somewhere between its two known positions. A `lone-` letter differs from the known
readings on both sides, which agree, or is an `A` between a `B` and an `H`. It's flagged as a
probable error, and neither makes a segment nor splits one. `unknown` is a chromosome's end with no
readings. The three counts include each letter once.

`--region` lists only one window. It's written as a position or a range, and includes both its ends.
It may lie beyond the tested positions, so `chr2:0-99999` can stand for all of a short chromosome.

    $ head -1 example/seedlings.txt | tmp/segfind segments example/map.txt - --region chr1:4500-6500
    seedling  chromosome  kind    from  to    agreeing  unknown  lone
    p1        chr1        both    4500  6000  2         0        0
    p1        chr1        change  6000  8000  0         1        0

- Lines that share no base with the region are left out, so there may be none.
- A segment or an `unknown` is cut off at the region's ends, tested or not, and only counts the
  letters that are left.
- A `change` is never cut, so it may reach outside the region, as above. It could have happened
  anywhere between its two known positions.
- Letters are still judged by the whole chromosome, and mistakes are found anywhere in a row.

## Ranking plants by their drag
    $ tmp/segfind rank example/map.txt example/seedlings.txt --target chr1:4000
    rank  seedling  verdict      drag_max  drag_min  elsewhere_max  left_change  right_change
    1     p2        recommended  2998      1000      2000           3000-4000    5000-6000
    2     p5        recommended  4999      4000      0              -            5000-6000
    3     p1        recommended  5998      3000      0              2000-3000    6000-8000
    -     p3        unclear      -         -         -              -            -
    -     p4        cultivated   -         -         -              -            -

The target is a position or a range, such as `chr1:4000-4500`. Add `--top 10` to print only the ten
best that are recommended.

| Verdict | The readings |
|-|-|
| `recommended` | Two different `B` or `H` readings span the target, with no `A` between them. |
| `cultivated` | Two different `A` readings span it, with no `B` or `H` between them. |
| `unclear` | Anything else: a lone letter, a change of parent or too few readings at the target. |

The *drag* is the unwanted wild stretch around the target, in bases. It ends somewhere in
`left_change` and `right_change` (`-` if there's no cultivated segment on that side), so it's given
as a most and a least. Plants are ranked by `drag_max`, and then by `elsewhere_max`, which is how
many other bases may be wild. NOTES.md has the finer rules.

Look at a plant's segments before you cross it, since `rank` and `select` have these limits:
- One `A` among wild readings doesn't end the drag, but two in a row do. They could both be misread,
  and then the drag is longer than `drag_max` says. So could a single `A` that's its chromosome's
  first or last known reading, which ends the drag too.
- The two readings that support a plant may be any distance from the target. So it may be
  recommended across a long stretch of unknowns, as `AH--------HA` is, or called `cultivated` across
  one, as `A----------A` is.
- Unknowns and lone letters inside a cultivated segment count as cultivated. So a poorly read plant
  can score as well as a clean one.
- A chromosome weighs only as much as its tested span. With one tested position, that's one base.

## Selecting plants for a backcross
`select` keeps the plants that have every target and short enough drag, and puts the most cultivated
first.

    $ tmp/segfind select example/map.txt example/seedlings.txt --target chr1:4000 --both-sides 3000
    rank  seedling  status    cultivated_min  cultivated_max  verdict_1    left_1  right_1
    1     p2        selected  75.00           90.00           recommended  999     1999
    -     p1        too-long  70.01           85.00           recommended  1999    3999
    -     p3        unclear   100.00          100.00          unclear      -       -
    -     p4        lacking   84.99           85.00           cultivated   -       -
    -     p5        too-long  75.00           80.00           recommended  3000    1999

- Give `--target` once for each region. No two may overlap. Each gets three columns, in the order
  given: its verdict, as in `rank`, and the most drag on its left and right. Those are the two parts
  of `drag_max`, except that a side also stops just short of the next target.
- `--both-sides N` sets a limit of N bases that both sides of every target have to meet, and
  `--either-side N` one that at least one side of each has to. You can give both.
- `--top N` prints only the first N that are selected.

A side meets a limit only if its drag is at most N, and one of these holds:
- It ends at a cultivated segment.
- It stops at the next target, whose side in the same direction meets that same limit.
- It stops at the next target, which isn't `recommended`.

So a side that runs to the outermost tested position never meets a limit, since the chromosome may
go on. That's why `too-long` can appear beside a small drag: the wild stretch wasn't seen to end, as
on p5's left above, or it goes on too far beyond the next target. For a target at a chromosome's
end, use `--either-side`, since no plant can meet `--both-sides` there.

| Status | The first of these that fits |
|-|-|
| `lacking` | Some target is `cultivated`. |
| `too-long` | Some `recommended` target breaks a limit. |
| `unclear` | Some target is `unclear`, so another test might save the plant. |
| `selected` | All others. |

`cultivated_min` and `cultivated_max` are the least and the most of the genome that the segments
allow to be cultivated, in percent, rounded outward. Both copies of every base count, targets
included. Selected plants are ordered by the least, before rounding. Drag only has to meet the
limits, and doesn't affect the order.

## Speed
The cores share a file in pieces, and the scan works on 512 letters at a time. Set `STET_CORES` to
use fewer cores. These are times and peak memory on 4 cores with AVX-512, for a file in the system's
cache and output to /dev/null. Without AVX-512 they take up to 60% longer.

| Seedlings | `rank` | `rank --top 20` | `segments` |
|-|-|-|-|
| 100,000 of 50,400 letters (5 GB) | 0.29 s, 9 MB | 0.23 s, 5 MB | 0.44 s, 11 MB |
| 2,000,000 of 240 letters (500 MB) | 0.11 s, 39 MB | 0.04 s, 6 MB | 0.36 s, 10 MB |

- Just reading the 5 GB takes 0.2 s. The panel's listing is 3 GB, and takes 1 to 2 s to send to a
  file or a pipe. Input from a pipe is only as fast as the pipe.
- Those seedlings are numbered in order. Other names take up to 0.07 s and 40 MB more on the panel.
- For all or part of one of 12 chromosomes, `segments --region` takes about 70% as long as the whole
  listing on the 5 GB, and 45% on the panel. It still reads and scans every letter. So on a map of
  one chromosome it takes about as long, or up to 6% longer if it cuts only a little off.
- With one to three targets, `select` takes up to about twice as long as `rank`, or three times with
  `--top 20`. Without `--top` it holds its whole table in memory, which is 150 to 260 MB for the
  panel. Each target also holds a copy of its chromosome's positions.
- `segments` holds the lines of up to four pieces for each core, and cuts a piece short at about
  4 MB of them. So very noisy rows of 50,400 letters take about 100 MB, however slowly the listing
  is read. But a piece is at least one row, so if each makes tens of MB of lines, use fewer cores.

## What's proved, and what's tested
The proofs compare the program with a *plain scan*, which takes one line and one letter at a time.
It's defined in src/rules/, so read that if you review them. src/proofs/ only has their reasons.

All the rules below have the same two limits:
- A file is read in *pieces* of whole lines. The proofs cover reading a piece, adding it to the
  ranking and making the table's lines. The code that joins those steps is only tested.
- They take the readings as given. If letters are misread, or a change of parent falls among
  unknowns and is never seen, a plant's real drag and share can lie outside what's printed.

Proved, for every input:
- **Rows.** Repeated names aside, a row is accepted exactly when it has a valid name and a letter
  for each position. None in a piece is skipped or shifted, and reading stops at the first bad one.
  A row that's refused for its length has only letters, and one that's refused for a letter is
  refused for its first bad one.
- **Verdicts.** `recommended` and `cultivated` are decided exactly as the table above says. A plant
  with an `A` inside the target is never recommended.
- **Segments.** The lines of `segments` are the plain scan's, byte for byte, with their segments,
  changes, lone letters and counts. A segment holds only its own letter, unknowns and lone letters.
  It never starts or ends at a lone letter, unless a region cuts it there.
- **Regions.** `--region` lists just the lines that share a base with it. A change is listed whole.
  Any other line is cut to the region, and counts just its letters that are inside. Every lone
  letter inside the region has its line.
- **Changes.** In `segments` and `rank`, a change of parent lies between two known readings on one
  chromosome. They differ and aren't lone, and only unknowns and lone letters lie between them.
- **Who's ranked.** In `rank`'s full table, a seedling is ranked exactly when it's `recommended`,
  under its own name.
- **Amounts.** A ranked seedling's `drag_max`, `drag_min`, `elsewhere_max` and two changes are the
  plain scan's. On each side, `drag_max` runs right up to the nearest `A` that isn't lone, or else
  to the outermost tested position.
- **Stray `A`s.** An `A` whose nearest known readings are both wild (`B` or `H`) is lone. It makes
  no segment, and never ends a drag. A drag never runs over two `A`s in a row, even with unknowns
  between them.
- **`rank`'s order.** The least `drag_max` comes first, and the sort loses no seedling. Ties go by
  `elsewhere_max`, and then stay in the order of the input.
- **`rank --top N`** gives the first N ranked lines of the full table, and no others.
- **`select`'s lines.** A line's status, shares, verdicts and drag are the plain scan's, byte for
  byte. Without `--top`, each seedling has a line, which is numbered exactly when it's selected.
  With `--top`, every line is a selected seedling's, but that they're the best N is only tested.
- **Limits.** A selected seedling is `recommended` at every target, and the most drag that its
  segments allow meets the limits. That drag is only counted as far as the next target, or the
  outermost tested position. But in each direction that a limit calls for, the wild stretch is also
  seen to end, at an `A` that isn't lone. Every base up to there is in a target, or within the limit
  of one. The same goes for an `unclear` seedling's `recommended` targets, whose stretch may also
  end at a target that isn't.
- **Shares.** Every share that a seedling's segments allow lies between the two that are printed.
  They're rounded outward exactly, on any map. A segment is taken to be the same all through,
  whatever unknowns and lone letters it holds.
- **`select`'s order.** Among selected seedlings, the highest `cultivated_min` comes first. Those
  that aren't selected stay in the order of the input.
- **The map and the targets.** A map is only accepted if each chromosome's positions rise, and
  targets only if no two share a base.

The proofs assume the standard library's claims, such as that its sort sorts. They don't say that
the program never panics: indexes and sums that aren't proved are checked at run time. So is one
step of `rank --top`, that its limit for skipping rows was never too strict.

Only tested, against plain versions written apart from src/rules/, or by examples:
- The code that joins the steps: that every line of a file goes into one piece and is read, that the
  pieces are added in order and for the same targets, and that the lines are printed in order. That
  code is main.stet, population.stet, pieces.stet, spares.stet, and one line of each `read_piece`.
- Refusing a repeated name or input with no seedlings, and the message, line number and exit code
  for a bad line.
- The headers, and `rank`'s lines for seedlings that aren't recommended, including whether they say
  `cultivated` or `unclear`.
- That selected seedlings which tie stay in order.
- Reading the options, the map, the targets and the region.
- Refusing a file that changes while it's read, and not blaming it for a mistake.
- `segments`' memory on noisy rows.
- All that the commands print, on generated files. The built program is compared too, on all cores.
