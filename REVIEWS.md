# Reviews

## 2027-01-07, at a2fd6ec
Two bugs, both with a file that changes while it's read. I found no wrong answer for one that
doesn't.

### What I tried
- About 12,800 generated maps and files against a separate plain version, through `segments`,
  `--region`, `rank` and `select`, with and without `--top`, from a file, a pipe and a redirect.
  They had positions up to 2^63 - 1, rows around each word's edge, long and non-ASCII names, ties,
  CR LF, byte order marks, blank lines, bad rows and repeated names. All agreed.
- Badly written and repeated options, swapped files, a folder, a full or closed output, the same
  file twice, and the listing fed back in. Each was refused with the right exit code.
- 20 million positions, 20 million seedlings, 300,000 chromosomes and 2,500 targets. Nothing
  panicked, and the slowest run took 6 s.
- A file that's extended, cut short, rewritten, replaced or removed during a run, by its name,
  through a link and on standard input.

### Bugs
NOTES.md says: "A file whose size or time changes while it's read is refused with exit code 2, even
if it only grew." Both bugs break that rule, and both use this, in bash:

    seq -f 'c %g00' 1 8 > map
    plants() { seq -f "p%.0f $1" 1 200000; }

**1. Once a script has skipped a header line, a rewritten file gives a mix of old and new rows, with
exit code 0.**

    { echo name letters; plants AAHHHHAA; } > rows
    { read -r _; segfind segments map -; echo "exit $?" >&2; } < rows |
      { sleep 1; { echo name letters; plants AAAAAAAA; } > rows; cat; } > out

- Right: exit code 2 and "it has changed since it was read". That's what happens without the header
  and the `read`.
- Seen: exit code 0 and no message. About 70,000 plants are listed with the old file's `both`
  segment, and the rest as the new file's `cultivated`, so the listing is true of neither. `rank`
  also exits with 0 if such a file is overwritten during its run, and so does `segments` when
  standard input is open for writing too (`<> rows`).

**2. A file that changes can be blamed for a mistake that it doesn't have, with exit code 1.**

    plants AAHHHHAA > rows
    { segfind segments map rows; echo "exit $?" >&2; } |
      { sleep 1; { echo new AAHHHHAA; plants AAHHHHAA; } > rows; cat; } > out

- Right: exit code 2, and a message that the file changed. Neither version of it repeats a name.
- Seen: exit code 1 and `rows, line 35512: there's already a seedling named p35511`. The line may
  vary. A breeder would go looking for a mixed-up sample.
- A file that's still being written does the same, in all three commands. One second after
  `seq -f 'p%.0f AAHHHHAA' 1 20000000 > rows &`, `segfind rank map rows --target c:400 --top 1`
  exited with 1 and `line 3179467: the row has 3 letters, but the map needs 8`.

### For the owner to decide
These follow the written rules, but could mislead a breeder. The map is `seq -f 'c %g000' 1 12`.

1. **Should one `A` with only unknowns beyond it end the drag?** At `c:6500`, `----AHHA----` ranks
   above `AAAAHHHHAAAA`, and is selected with `--both-sides 1500` while the other is `too-long`. Its
   short drag rests on one reading on each side, which nothing confirms.
2. **Should `select` reward missing or conflicting readings?** Unknowns and lone letters inside a
   cultivated segment count as surely cultivated. At `c:1500`, `HHA--------A` and `HHAAHAHAHAAA`
   both get a `cultivated_min` of 90.90, and come before the clean `HHHAAAAAAAAA`, with 86.36.
   Nothing in the table shows how few readings a share rests on.
3. **Should a side with no cultivated reading meet a limit on drag?** Drag stops at the outermost
   tested position. So with `--target c:1000 --either-side 0`, `HHHHHHHHHHHH` is selected, with a
   `left_1` of 0, though it has no change of parent at all. `rank` shows `-` for such a side's
   change, but `select` has no such sign.
4. **Should `--region` cut a `change`?** This is NOTES.md's open question. In `c:5000`,
   `AAHA------BB` gets one line, a `change` from 2000 to 11000. It counts 2 lone letters, neither of
   which is listed. A script that draws the window by the ticket's rule would draw outside it.

The owner has already accepted README.md's other two gaps, and both are as it describes: two `A`s in
a row end the drag, and a plant may be recommended across a long stretch of unknowns.

## 2027-01-07, at ec2bfeb
No new bug. The two above still happen, and the second can blame the map as well. Half a second
after `seq -f 'c %.0f' 1 10000000 > map &`, one run of `rank` in three exited with 1 and
`map, line 1642605: the position isn't above the one before it`. The others rightly exited with 2.

### What I tried
- About 1,900 generated files, of 20 KB to several MB so that most take many pieces, against a plain
  version written from README.md and NOTES.md. Each went through `segments`, `--region`, `rank` and
  `select`, with and without `--top`, on 1 to 16 cores. They had many ties, six kinds of names,
  repeated names far apart, and padding or blank lines longer than a piece. 95 ran under valgrind,
  which has no AVX-512. All agreed, and README.md's examples print what it shows.
- Input from a terminal, a socket that's reset, a named or non-blocking pipe, `/dev/stdin` and a
  deleted file. Signals, a limit on the output's size, a listing appended to its own input, and
  input or output that stalls for 400 s. No run that was cut short exited with 0.
- UTF-16, gzip, CR-only lines, a map joined to itself, odd numbers and file names, and chromosomes
  named like `a:b`, `a,b` and `-a`. Each was read rightly or refused.
- 3 million seedlings in orders that are hard to sort, 300 million blank lines, a line of 600 MB,
  eight runs at once and a busy machine. None took over 11 s.

Seen, but not counted as bugs, since a user is unlikely to meet them or be hurt:
- With piped input and `STET_CORES` at 128 or more on these 4 cores, some runs took 100 s or more in
  place of about 7 s. That never happened at 64 or fewer. I couldn't try a machine with that many.
- 99 targets on 600 nearly unread rows of 2 million letters took `select` 45 s and 1.7 GB.
- A name may hold a blank Braille cell (U+2800) or U+FFF9, so two names can look the same.
- A file that's cut short during a run gets exit code 2, but the message can be "it's busy".

### For the owner to decide
These follow the written rules, and the four questions above are still open. The map is again
`seq -f 'c %g000' 1 12`.

5. **Should a side that faces another target meet `--either-side`?** With `--either-side 1000`,
   `HHHHHHHHHHHH` is `too-long` at `--target c:6000-7000`. But it's `selected` at
   `--target c:6000 --target c:7000`, with 5000 bases of drag on each outer side. So once every
   target has a neighbor within the limit, that limit rejects no plant, and nothing says so.
6. **Should a plant be written off across a long stretch of unknowns?** At `c:6500`, `A----------A`
   is `cultivated`, and so `lacking`, though it wasn't read near the target. It isn't `unclear`, the
   status that tells a breeder to test again. README.md only warns of the opposite case.
7. **Should a chromosome with few tested positions weigh almost nothing?** Add `d 5000` to the map.
   At `c:6500`, `AAAAHHHHAAAAB` has an `elsewhere_max` of 1, though all of `d` may be wild. It ranks
   above `AAAAHHHHAAAHA`, which has 1000 for one short stretch. In `select`, that `B` costs 0.01%.
8. **Should `rank` reward missing readings?** This is question 2, for ties in drag. At `c:6500`,
   `A--AHHHHA--A` has an `elsewhere_max` of 0, the same as a plant that was read in full.
9. **Should `segments` limit its memory on noisy rows?** README.md only warns of rows that make
   hundreds of MB of lines. With 50,400 positions and 1,500 rows of `AAHHAAHH…`, each makes 2 MB.
   Yet that 76 MB file took 2 GB, or 3 GB with `STET_CORES=16`, when its listing was read slowly.
   From a pipe it took 79 MB, and rows with 5% of their letters drawn at random took 95 MB.
