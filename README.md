# Parent Segment Finder

`segfind` helps a plant breeder to move one useful trait from a wild plant into a crop.

The breeder *crosses* the two, by pollinating one with the other. The best offspring are then
crossed with the cultivated parent again, for several generations. Each seedling's chromosomes are a
patchwork of stretches from the two parents, and a lab can tell which parent's material is at each
of a number of tested positions.

The wild region that carries the trait is the *target*. The unwanted wild stretch on each side of
it is its *drag*, which may bring bad traits along. `segfind` reads the lab's results, finds the
stretches, and picks the plants for the next cross: those that have the target, with little drag and
as little else from the wild parent as possible.

## Picking the plants for the next cross
Run these from the top of this project. The second asks which of five seedlings have the wild region
at base 4000 of chr1, with at most 3000 bases of drag on each side. The commands print tab-separated
tables, which are lined up on this page.

    stet build -o tmp/segfind
    tmp/segfind select example/map.txt example/seedlings.txt --target chr1:4000 --both-sides 3000

That prints:

    rank  seedling  status    cultivated_min  cultivated_max  verdict_1    left_1  right_1
    1     p2        selected  75.00           90.00           recommended  999     1999
    -     p1        too-long  70.01           85.00           recommended  1999    3999
    -     p3        unclear   100.00          100.00          unclear      -       -
    -     p4        lacking   84.99           85.00           cultivated   -       -
    -     p5        too-long  75.00           80.00           recommended  3000    1999

The plant to cross is p2. It has the target, at most 999 bases of drag on its left and 1999 on its
right, and 75% to 90% of its genome is cultivated. The drag may be too long in p1 and p5, only one
reading supports the target in p3, and p4 lacks it.

### The two files
- **The map** has a line for each tested position, such as `chr1 1000`. Positions are whole numbers
  of bases. List each chromosome's together, in rising order.
- **The seedlings** have a line each, such as `p1 AAHHHH-AAHAA`: a name, and a letter for each line
  of the map. A plant has two copies of each chromosome. `A` means that they're cultivated there,
  `B` wild, and `H` one of each, which is called *both*. Those three are *readings*, and `-` is
  unknown. Give `-` as the file to read standard input.

A *segment* is a stretch of readings that agree. A *lone* letter is a probable error, which neither
makes a segment nor splits one. It differs from the nearest readings on both sides on its
chromosome, which agree, or it's an `A` between a `B` and an `H`.

### Targets
A target is a position or a range, such as `chr1:4000-4500`. Give `--target` once for each, and no
two may share a base. Each gets three columns, in the order given: its verdict, and the most drag on
its left and right. That drag runs up to a cultivated segment, the next target or the outermost
tested position.

| Verdict | The readings |
|-|-|
| `recommended` | Two different `B` or `H` readings span the target, with no `A` between them. |
| `cultivated` | Two different `A` readings span it, with no `B` or `H` between them. |
| `unclear` | Anything else: a lone letter, a change of parent or too few readings at the target. |

### Limits on drag
`--both-sides N` sets a limit of N bases that both sides of every target have to meet, and
`--either-side N` sets one that at least one side of each has to. You can give both.

A side meets a limit only if its drag is at most N, and one of these holds:
- It ends at a cultivated segment.
- It stops at the next target, whose side in the same direction meets that same limit.
- It stops at the next target, which isn't `recommended`.

So a side that runs to the outermost tested position never meets a limit, since the chromosome may
go on. That's why `too-long` can appear beside a small drag: the wild stretch wasn't seen to end, as
on p5's left above, or it goes on too far beyond the next target. For a target at a chromosome's
end, use `--either-side`, since no plant can meet `--both-sides` there.

### The status and the order
| Status | The first of these that fits |
|-|-|
| `lacking` | Some target is `cultivated`. |
| `too-long` | Some `recommended` target breaks a limit. |
| `unclear` | Some target is `unclear`, so another test might save the plant. |
| `selected` | All others. |

`cultivated_min` and `cultivated_max` are the least and the most of the genome that the segments
allow to be cultivated, in percent, rounded outward. Both copies of every base count, targets
included. Selected plants come first, with the highest `cultivated_min` before rounding at the top.
Drag only has to meet the limits, and doesn't affect the order. Plants that tie or aren't selected
stay in the order of the input. `--top N` prints only the first N that are selected.

### Before you cross a plant
Look at its segments first, since `select` and `rank` have these limits:
- They take the readings as given. If letters are misread, or a change of parent falls among
  unknowns and is never seen, a plant's real drag and share can lie outside what's printed.
- One `A` among wild readings doesn't end the drag, but two in a row do. They could both be misread,
  and then the drag is longer than `drag_max` says. So could a single `A` that's its chromosome's
  first or last known reading, which ends the drag too.
- The two readings that support a plant may be any distance from the target. So it may be
  recommended across a long stretch of unknowns, as `AH--------HA` is, or called `cultivated` across
  one, as `A----------A` is.
- Unknowns and lone letters inside a cultivated segment count as cultivated. So a poorly read plant
  can score as well as a clean one.
- A chromosome weighs only as much as its tested span. With one tested position, that's one base.

## Listing segments
`segments` shows which stretches of each seedling came from which parent.

    $ head -1 example/seedlings.txt | tmp/segfind segments example/map.txt -
    seedling  chromosome  kind        from  to    agreeing  unknown  lone
    p1        chr1        cultivated  1000  2000  2         0        0
    p1        chr1        change      2000  3000  0         0        0
    p1        chr1        both        3000  6000  4         0        0
    p1        chr1        change      6000  8000  0         1        0
    p1        chr1        cultivated  8000  8000  1         0        0
    p1        chr2        cultivated  1000  4000  3         0        1
    p1        chr2        lone-both   2000  2000  -         -        -

A segment is `cultivated`, `wild` or `both`, from its first reading to its last. A `change` of
parent lies somewhere between its two known positions. A `lone-` line flags a lone letter, and
`unknown` is a chromosome's end with no readings. The three counts include each letter once.

`--region` lists only one window. It's written as a position or a range, and includes both its ends.
It may lie beyond the tested positions, so `chr2:0-99999` can stand for all of a short chromosome.

    $ head -1 example/seedlings.txt | tmp/segfind segments example/map.txt - --region chr1:4500-6500
    seedling  chromosome  kind    from  to    agreeing  unknown  lone
    p1        chr1        both    4500  6000  2         0        0
    p1        chr1        change  6000  8000  0         1        0

- Lines that share no base with the region are left out, so there may be none.
- A segment or an `unknown` is cut off at the region's ends, tested or not, and only counts the
  letters that are left.
- A `change` is never cut, so it may reach outside the region, as above. It could have happened
  anywhere between its two known positions.
- Letters are still judged by the whole chromosome, and mistakes are found anywhere in a row.

## Ranking plants by their drag
`rank` takes one target and no limits, and puts the plants with the least drag first.

    $ tmp/segfind rank example/map.txt example/seedlings.txt --target chr1:4000
    rank  seedling  verdict      drag_max  drag_min  elsewhere_max  left_change  right_change
    1     p2        recommended  2998      1000      2000           3000-4000    5000-6000
    2     p5        recommended  4999      4000      0              -            5000-6000
    3     p1        recommended  5998      3000      0              2000-3000    6000-8000
    -     p3        unclear      -         -         -              -            -
    -     p4        cultivated   -         -         -              -            -

The drag ends somewhere in `left_change` and `right_change` (`-` if there's no cultivated segment on
that side), so its total in bases is given as a most and a least. Recommended plants are ranked by
`drag_max`, and then by `elsewhere_max`, which is how many other bases may be wild. Plants that tie
or aren't recommended stay in the order of the input. `--top N` prints only the N best that are
recommended.

## Mistakes and exit codes
The commands exit with 1 for a mistake in a file, and with 2 for a wrong argument, a file that can't
be read or output that can't be written. Repeating any option but `select`'s `--target` is a wrong
argument. Input with no seedlings is a mistake, since it usually means that an earlier step failed.
A closed pipe, as after `| head`, ends them quietly with 141.

If a file changes while it's read, they exit with 2 and say only that, even if it seemed to have a
mistake. That includes a file on standard input, even after a script has read its header. A change
can't be told in these cases:
- The file comes through a pipe, as with `cat FILE |` or `<(cat FILE)`.
- It keeps both its size and its modification time, or changes before the command starts.
- It's on standard input, partly read or open for writing too, and the system doesn't let the
  command look at /dev/stdin.

## Speed
The cores share a file in pieces, and the scan works on 512 letters at a time. Set `STET_CORES` to
use fewer cores. These are times and peak memory on 4 cores with AVX-512, for a file in the system's
cache and output to /dev/null. Without AVX-512 they take up to 60% longer.

| Seedlings | `rank` | `rank --top 20` | `segments` |
|-|-|-|-|
| 100,000 of 50,400 letters (5 GB) | 0.29 s, 9 MB | 0.23 s, 5 MB | 0.44 s, 11 MB |
| 2,000,000 of 240 letters (500 MB) | 0.11 s, 39 MB | 0.04 s, 6 MB | 0.36 s, 10 MB |

- Just reading the 5 GB takes 0.2 s. The panel's listing is 3 GB, and takes 1 to 2 s to send to a
  file or a pipe. Input from a pipe is only as fast as the pipe.
- Those seedlings are numbered in order. Other names take up to 0.07 s and 40 MB more on the panel.
- For all or part of one of 12 chromosomes, `segments --region` takes about 70% as long as the whole
  listing on the 5 GB, and 45% on the panel. It still reads and scans every letter. So on a map of
  one chromosome it takes about as long, or up to 6% longer if it cuts only a little off.
- With one to three targets, `select` takes up to about twice as long as `rank`, or three times with
  `--top 20`. Without `--top` it holds its whole table in memory, which is 150 to 260 MB for the
  panel. Each target also holds a copy of its chromosome's positions.
- `segments` holds the lines of up to four pieces for each core, and cuts a piece short at about
  4 MB of them. So very noisy rows of 50,400 letters take about 100 MB, however slowly the listing
  is read. But a piece is at least one row, so if each makes tens of MB of lines, use fewer cores.

## What's proved, and what's only tested
The proofs compare the program with a *plain scan*, which takes one line and one letter at a time
and is defined in src/rules/. They cover reading a *piece* of the file, adding it to a table and
making the table's lines. Within those steps, these are proved for every input:
- **Rows.** Repeated names aside, a row is accepted exactly when it has a valid name and a letter
  for each position. None is skipped or shifted, and reading stops at the first bad one.
- **Segments.** The lines of `segments` are the plain scan's, byte for byte, and a region cuts them
  as described above. A change of parent lies between two differing readings on one chromosome.
- **Verdicts.** `recommended` and `cultivated` are decided exactly as their table says.
- **Drag.** One `A` between wild readings never ends a drag, and a drag never runs over two in a
  row.
- **`select`.** Each line is the plain scan's. A selected plant is `recommended` at every target,
  and its drag meets the limits as described above. The two shares enclose every share that a
  plant's segments allow, and the highest `cultivated_min` comes first among those selected.
- **`rank`.** Just the recommended plants are ranked, with the plain scan's amounts and in the order
  described above. `--top N` gives the first N of those lines.

The proofs assume the standard library's claims, such as that its sort sorts. They don't say that
the program never panics: indexes and sums that aren't proved are checked at run time. So is one
step of `rank --top`, that its limit for skipping rows was never too strict.

The rest is only tested, by examples and against plain versions written apart from src/rules/:
- Joining those steps on all the cores, so that every line of a file is read once, and the pieces
  are added for the same targets and printed in order.
- Reading the options, the map, the targets and the region.
- Refusing a repeated name, input with no seedlings or a file that changes, and all the messages,
  line numbers and exit codes.
- That `select --top N` keeps the best N, and that selected plants which tie stay in order.
- The headers, and `rank`'s lines for plants that aren't recommended, including their verdicts.
- The memory that `segments` takes on noisy rows.

`stet prove --thorough` checks the proofs, and `stet test --thorough --scripts` runs the tests.
