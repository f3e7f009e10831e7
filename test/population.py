#!/usr/bin/env python3
"""Runs the built program on simulated crosses, and compares all that it prints with a plain scan.

The other tests run vector code a lane at a time, so this is where the real instructions are tried.
"""
import bisect
import functools
import os
import random
import subprocess

PROGRAM = os.environ["PROGRAM"]
rng = random.Random(1)
PARENTS = {"A": "cultivated", "B": "wild", "H": "both"}


def run(*arguments, rows):
    command = [PROGRAM, *arguments]
    done = subprocess.run(command, input=rows, text=True, capture_output=True, check=True)
    return [line.split("\t") for line in done.stdout.splitlines()[1:]]


def write_map(chromosomes):
    with open("map", "w") as file:
        for name, positions in chromosomes.items():
            file.writelines(f"{name} {position}\n" for position in positions)


def write_rows(lines):
    with open("rows", "w") as file:
        file.writelines(lines)


def simulate(size, errors, unknowns):
    """Returns one chromosome's letters, with a few crossovers."""
    letters = []
    for end in sorted(rng.choices(range(size), k=rng.randrange(4))) + [size]:
        letters += rng.choice("AAHHB") * (end - len(letters))
    for index in range(size):
        if rng.random() < errors:
            letters[index] = rng.choice("ABH")
        if rng.random() < unknowns:
            letters[index] = "-"
    return "".join(letters)


def plain_scan(letters, positions):
    """Returns (kind, from, to, agreeing, unknown, lone) for each line of the listing."""
    known = [index for index, letter in enumerate(letters) if letter != "-"]
    lone = {
        index
        for left, index, right in zip(known, known[1:], known[2:])
        if letters[left] == letters[right] != letters[index]
        or letters[left] + letters[index] + letters[right] in ("BAH", "HAB")
    }
    if not known:
        return [("unknown", positions[0], positions[-1], 0, len(letters), 0)]

    stretches = [["unknown", 0, known[0] - 1]] if known[0] > 0 else []
    previous = None
    for index in known:
        if index in lone:
            continue
        if previous is None or letters[previous] != letters[index]:
            if previous is not None:
                stretches.append(["change", previous, index])
            stretches.append([PARENTS[letters[index]], index, index])
        stretches[-1][2] = previous = index
    if known[-1] < len(letters) - 1:
        stretches.append(["unknown", known[-1] + 1, len(letters) - 1])

    lines = []
    for kind, first, last in stretches:
        inside = range(first, last + 1)
        lones = [i for i in inside if i in lone]
        agreeing = sum(i not in lone and PARENTS.get(letters[i]) == kind for i in inside)
        unknown = letters.count("-", first, last + 1)
        lines.append((kind, positions[first], positions[last], agreeing, unknown, len(lones)))
        for i in lones:
            lines.append((f"lone-{PARENTS[letters[i]]}", positions[i], positions[i], "-", "-", "-"))
    return lines


def plain_region(letters, positions, start, end):
    """Returns the lines that share a base with the region. Changes are whole, and the rest cut."""
    scan = plain_scan(letters, positions)
    lones = {line[1] for line in scan if line[0].startswith("lone-")}
    lines = []
    for kind, low, high, *counts in scan:
        if high < start or low > end:
            continue
        if kind != "change" and not kind.startswith("lone-"):
            low, high = max(low, start), min(high, end)
            inside = range(bisect.bisect_left(positions, low), bisect.bisect_right(positions, high))
            kept = ["lone" if positions[i] in lones else letters[i] for i in inside]
            agreeing = sum(PARENTS.get(each) == kind for each in kept)
            counts = [agreeing, kept.count("-"), kept.count("lone")]
        lines.append((kind, low, high, *counts))
    return lines


def test_segments_match_a_plain_scan():
    sizes = [1, 2, 31, 32, 33, 63, 64, 65, 127, 128, 129, 1000, 4200]
    chromosomes = {f"chr{size}": sorted(rng.sample(range(10**9), size)) for size in sizes}
    write_map(chromosomes)
    rows, expected = "", []
    for number in range(200):
        errors, unknowns = rng.choice([0, 0.01, 0.5]), rng.choice([0, 0.05, 0.6, 0.99])
        rows += f"s{number} "
        for name, positions in chromosomes.items():
            letters = simulate(len(positions), errors, unknowns)
            rows += letters
            for line in plain_scan(letters, positions):
                expected.append([f"s{number}", name, *map(str, line)])
        rows += "\n"
    assert run("segments", "map", "-", rows=rows) == expected


def test_the_best_of_a_large_population_is_found():
    """Hides one good plant among 100 MB of others, with a false one that would look better."""
    size = 50_000
    write_map({"1": range(1000, 1000 * size + 1, 1000)})
    others = [simulate(size, 0.002, 0.05) for _ in range(20)]
    rows = [f"s{number} {rng.choice(others)}\n" for number in range(2000)]
    rows.insert(500, "false " + ("A" * 24_999 + "H").ljust(size, "A") + "\n")
    rows.insert(1500, "best " + ("A" * 24_998 + "H-H").ljust(size, "A") + "\n")
    ranked = run("rank", "map", "-", "--target", "1:25000000", rows="".join(rows))

    assert ranked[0] == "1 best recommended 3998 2000 0 24998000-24999000 25001000-25002000".split()
    assert "- false unclear - - - - -".split() in ranked
    assert sorted(line[1] for line in ranked) == sorted(row.partition(" ")[0] for row in rows)
    order = [(int(line[3]), int(line[5])) for line in ranked if line[2] == "recommended"]
    assert len(order) > 100 and order == sorted(order)


def write_panel(count, name):
    """Writes a map of short chromosomes and a file that takes many pieces. Returns its lines."""
    chromosomes = {f"c{number}": sorted(rng.sample(range(10**8), 20)) for number in range(4)}
    write_map(chromosomes)
    pools = [[simulate(20, 0.02, 0.05) for _ in range(200)] for _ in chromosomes]
    lines = [f"{name(at)} {''.join(map(rng.choice, pools))}\n" for at in range(count)]
    write_rows(lines)
    return chromosomes, lines


def check_region(chromosomes, lines, name, start, end):
    names, positions = list(chromosomes), chromosomes[name]
    offset = sum(len(chromosomes[each]) for each in names[: names.index(name)])
    cut = functools.cache(lambda letters: plain_region(letters, positions, start, end))
    expected = [
        [seedling, name, *map(str, line)]
        for seedling, row in map(str.split, lines)
        for line in cut(row[offset : offset + len(positions)])
    ]
    assert run("segments", "map", "rows", "--region", f"{name}:{start}-{end}", rows="") == expected


def check_regions(chromosomes, lines):
    """Tries all of each chromosome, a single base, and ends that are on or beside its positions."""
    for name, positions in chromosomes.items():
        ends = [rng.choice(positions) + rng.choice([-1, 0, 1]) for _ in range(5)]
        for start, end in [(0, 2**63 - 1), (ends[0], ends[0]), sorted(ends[1:3]), sorted(ends[3:])]:
            check_region(chromosomes, lines, name, start, end)


def test_regions_match_a_plain_scan():
    """Long rows are scanned one at a time, and a panel's in batches, on all cores."""
    sizes = [1, 63, 65, 129, 4200, 300]
    chromosomes = {f"c{size}": sorted(rng.sample(range(1, 10**9), size)) for size in sizes}
    write_map(chromosomes)
    lines = []
    for number in range(100):
        errors, unknowns = rng.choice([0, 0.01, 0.5]), rng.choice([0, 0.05, 0.6, 0.99])
        lines.append(f"s{number} {''.join(simulate(size, errors, unknowns) for size in sizes)}\n")
    write_rows(lines)
    check_regions(chromosomes, lines)
    check_regions(*write_panel(10_000, lambda at: f"p{at}"))


def plain_entry(scans, chromosomes, letters, start, end):
    """Returns a line of the ranking without its rank and name, for a target on c1."""
    positions = chromosomes["c1"]
    known = [(position, letter) for position, letter in zip(positions, letters) if letter != "-"]
    before = [letter for position, letter in known if position < start][-1:]
    after = [letter for position, letter in known if position > end][:1]
    span = {*before, *after, *(letter for position, letter in known if start < position < end)}
    if not (before and after) or ("A" in span and len(span) > 1):
        return ["unclear", *"-----"]
    if "A" in span:
        return ["cultivated", *"-----"]

    cultivated = {name: [s[1:3] for s in scans[name] if s[0] == "cultivated"] for name in scans}
    left = max((last for _, last in cultivated["c1"] if last < start), default=None)
    right = min((first for first, _ in cultivated["c1"] if first > end), default=None)
    low = positions[0] if left is None else left + 1
    high = positions[-1] if right is None else right - 1
    wild = [at for s in scans["c1"] if s[0] in ("wild", "both") for at in s[1:3] if low <= at <= high]
    bases = sum(each[-1] - each[0] + 1 for each in chromosomes.values())
    clean = sum(last - first + 1 for each in cultivated.values() for first, last in each)
    return [
        "recommended",
        high - low - (end - start),
        wild[-1] - wild[0] - (end - start),
        bases - clean - (high - low + 1),
        "-" if left is None else f"{left}-{wild[0]}",
        "-" if right is None else f"{wild[-1]}-{right}",
    ]


def test_cores_that_share_a_file_match_the_plain_version():
    """The names don't rise, and there are enough ties and candidates to be sorted in parts."""
    chromosomes, lines = write_panel(60_000, lambda at: f"p{at * 7919 % 60_000}")
    start, end = chromosomes["c1"][9] + 1, chromosomes["c1"][10] + 1
    scan = functools.cache(lambda name, letters: plain_scan(letters, chromosomes[name]))
    listing, entries = [], []
    for name, row in map(str.split, lines):
        scans = {each: scan(each, row[20 * at : 20 * at + 20]) for at, each in enumerate(chromosomes)}
        listing += [[name, each, *map(str, line)] for each in scans for line in scans[each]]
        entries.append([name, *plain_entry(scans, chromosomes, row[20:40], start, end)])
    best = sorted((e for e in entries if e[1] == "recommended"), key=lambda e: (e[2], e[4]))
    ranking = [list(map(str, [at + 1, *entry])) for at, entry in enumerate(best)]
    ranking += [["-", *entry] for entry in entries if entry[1] != "recommended"]

    assert len(best) > 20_000
    assert run("segments", "map", "rows", rows="") == listing
    rank = ["rank", "map", "rows", "--target", f"c1:{start}-{end}"]
    assert run(*rank, rows="") == ranking
    for top in [1, 20, 5000]:
        assert run(*rank, "--top", str(top), rows="") == ranking[:top]
    with open("rows") as file:
        done = subprocess.run([PROGRAM, *rank[:2], "-", *rank[3:]], stdin=file, capture_output=True)
    assert [line.split("\t") for line in done.stdout.decode().splitlines()[1:]] == ranking


def test_the_top_is_found_while_the_cores_sieves_narrow():
    """The plants get better all through 40 MB, so the cores keep using sieves that are out of date.

    Each has a twin that ties with it, and some of the best have a lone letter or a gap beside them.
    """
    size, count = 2000, 20_000
    write_map({"1": range(10, 10 * size + 1, 10)})
    lines = []
    for number in range(count // 2):
        reach = 900 - number * 898 // (count // 2) + rng.randrange(3)
        wild = "H" * reach + rng.choice(["HHH", "HAH", "HAB", "BAH", "H--"]) + "HHHH" + "H" * reach
        row = ("A" * (995 - reach) + wild).ljust(size, "A")
        lines += [f"s{2 * number} {row}\n", f"s{2 * number + 1} {row}\n"]
    write_rows(lines)

    rank = ["rank", "map", "rows", "--target", "1:10005"]
    table = run(*rank, rows="")
    assert [line[0] for line in table] == [str(at + 1) for at in range(count)]
    order = [(int(line[3]), int(line[5]), int(line[1][1:])) for line in table]
    assert order == sorted(order) and order[0][2] > count - 600
    for top in [1, 2, 21, 700, count + 1]:
        assert run(*rank, "--top", str(top), rows="") == table[:top]
    with open("rows") as file:
        assert run(*rank[:2], "-", *rank[3:], "--top", "21", rows=file.read()) == table[:21]


COPIES = {"cultivated": 2, "both": 1, "wild": 0}


def plain_copies(scan, positions):
    """Returns the fewest and the most cultivated copies, from one chromosome's lines."""
    segments = [(COPIES[kind], first, last) for kind, first, last, *_ in scan if kind in COPIES]
    parts = [(last - first + 1, copies, copies) for copies, first, last in segments]
    for (one, _, after), (other, before, _) in zip(segments, segments[1:]):
        parts.append((before - after - 1, min(one, other), max(one, other)))
    parts.append((positions[-1] - positions[0] + 1 - sum(part[0] for part in parts), 0, 2))
    return sum(size * low for size, low, _ in parts), sum(size * high for size, _, high in parts)


def plain_finding(scan, letters, positions, start, end, targets):
    """Returns a verdict and two drags. `targets` has the ranges of all those on the chromosome."""
    known = [(position, letter) for position, letter in zip(positions, letters) if letter != "-"]
    before = [at for at, (position, _) in enumerate(known) if position <= start][-1:]
    after = [at for at, (position, _) in enumerate(known) if position >= end][:1]
    span = {letter for _, letter in known[before[0] : after[0] + 1]} if before and after else None
    if not span or ("A" in span and len(span) > 1):
        return "unclear", "-", "-"
    if "A" in span:
        return "cultivated", "-", "-"
    stops = [line[1:3] for line in scan if line[0] == "cultivated"] + targets
    low = max([positions[0]] + [last + 1 for _, last in stops if last < start])
    high = min([positions[-1]] + [first - 1 for first, _ in stops if first > end])
    return "recommended", start - low, high - end


def plain_meets(scan, findings, own, side, limit):
    """Side 1 is the left, and 2 the right. `findings` has the chromosome's, by their ranges."""
    drag = findings[own][side]
    stop, near_end = (own[0] - drag - 1, 1) if side == 1 else (own[1] + drag + 1, 0)
    return drag <= limit and (
        any(line[0] == "cultivated" and line[1 + near_end] == stop for line in scan)
        or any(
            verdict != "recommended" or plain_meets(scan, findings, other, side, limit)
            for other, (verdict, *_) in findings.items()
            if other[near_end] == stop
        )
    )


def check_selection(chromosomes, lines, targets, both, either):
    """Compares select's tables with the plain one, and returns that. No target is a single base."""

    @functools.cache
    def examine(name, letters):
        positions, own = chromosomes[name], [each[1:] for each in targets if each[0] == name]
        scan = plain_scan(letters, positions)
        found = {each: plain_finding(scan, letters, positions, *each, own) for each in own}
        is_long = any(
            not combine(plain_meets(scan, found, each, side, limit) for side in (1, 2))
            for combine, limit in [(all, both), (any, either)]
            for each in own
            if limit is not None and found[each][0] == "recommended"
        )
        return *plain_copies(scan, positions), {(name, *each): found[each] for each in own}, is_long

    copies = 2 * sum(each[-1] - each[0] + 1 for each in chromosomes.values())
    chosen, others = [], []
    for seedling, row in map(str.split, lines):
        least, most, found, is_too_long = 0, 0, {}, False
        for name, positions in chromosomes.items():
            low, high, findings, is_long = examine(name, row[: len(positions)])
            least, most, row = least + low, most + high, row[len(positions) :]
            found.update(findings)
            is_too_long |= is_long
        verdicts = [each[0] for each in found.values()]
        if "cultivated" in verdicts:
            status = "lacking"
        elif is_too_long:
            status = "too-long"
        else:
            status = "unclear" if "unclear" in verdicts else "selected"
        shares = [10_000 * least // copies, -(-10_000 * most // copies)]
        line = [seedling, status, *(f"{share // 100}.{share % 100:02}" for share in shares)]
        line += [str(field) for each in targets for field in found[each]]
        (chosen if status == "selected" else others).append((least, line))
    chosen.sort(key=lambda entry: -entry[0])
    best = [[str(at + 1), *line] for at, (_, line) in enumerate(chosen)]
    table = best + [["-", *line] for _, line in others]

    options = [f"--target={name}:{start}-{end}" for name, start, end in targets]
    limits = {"--both-sides": both, "--either-side": either}
    options += [f"{option}={limit}" for option, limit in limits.items() if limit is not None]
    assert run("select", "map", "rows", *options, rows="") == table
    assert run("select", "map", "-", *options, rows="".join(lines)) == table
    for top in [1, 20, 5000, 2**63 - 1]:
        assert run("select", "map", "rows", *options, "--top", str(top), rows="") == best[:top]
    return table


def test_select_matches_the_plain_version_on_all_cores():
    """Each plant has a twin far away in the file, so ties cross the pieces and the sort's parts."""
    chromosomes, lines = write_panel(50_000, lambda at: f"p{at}")
    lines += ["twin-" + line for line in lines]
    write_rows(lines)
    one, two = chromosomes["c1"], chromosomes["c2"]
    table = check_selection(chromosomes, lines, [("c1", one[9], one[9] + 1)], None, None)
    assert table[40_000][2] == "selected"

    targets = [("c1", one[12] + 1, one[13]), ("c2", two[0], two[1] + 1), ("c1", one[8], one[9])]
    table = check_selection(chromosomes, lines, targets, 6 * 10**7, 2 * 10**7)
    assert {line[2] for line in table} == {"lacking", "too-long", "unclear"}  # One is at c2's end.
    targets[1] = ("c2", two[9], two[10] + 1)
    table = check_selection(chromosomes, lines, targets, 6 * 10**7, 2 * 10**7)
    assert {line[2] for line in table} == {"selected", "lacking", "too-long", "unclear"}

    # Only the drag beyond these targets can break the limit.
    targets = [("c1", one[at], one[at] + 1) for at in (9, 11, 10)]
    table = check_selection(chromosomes, lines, targets, None, one[13] - one[11])
    assert {line[2] for line in table} == {"selected", "lacking", "too-long", "unclear"}


def test_select_is_exact_on_long_rows_of_the_widest_map():
    sizes = [1, 63, 64, 65, 129, 1000, 4200]
    chromosomes = {f"c{size}": sorted(rng.sample(range(2**60), size)) for size in sizes}
    spanned = sum(each[-1] - each[0] + 1 for each in chromosomes.values())
    chromosomes["last"] = [spanned + 1, 2**63 - 1]
    write_map(chromosomes)
    lines = []
    for number in range(200):
        errors, unknowns = rng.choice([0, 0.01, 0.5]), rng.choice([0, 0.05, 0.6, 0.99])
        row = "".join(simulate(len(each), errors, unknowns) for each in chromosomes.values())
        lines.append(f"s{number} {row}\n")
    write_rows(lines)
    positions = chromosomes["c4200"]
    targets = [("c4200", positions[at], positions[at + 1]) for at in (2047, 1900)]
    assert check_selection(chromosomes, lines, targets, 2**63 - 1, 2**58)[20][2] == "selected"


def test_the_first_bad_line_ends_a_listing_that_cores_share():
    _, lines = write_panel(20_000, lambda at: f"p{at}")
    lines[15_000], lines[15_900] = lines[3], "worse\n"
    before = run("segments", "map", "-", rows="".join(lines[:15_000]))
    write_rows(lines)
    done = subprocess.run([PROGRAM, "segments", "map", "rows"], text=True, capture_output=True)
    assert done.returncode == 1
    assert done.stderr == "segfind: rows, line 15001: there's already a seedling named p3\n"
    assert [line.split("\t") for line in done.stdout.splitlines()[1:]] == before


def test_a_pipe_that_nothing_filled_is_a_mistake():
    write_map({"1": [10, 20]})
    target = ["--target", "1:15"]
    for command, lines in [(["segments"], 1), (["rank", *target], 0), (["select", *target], 0)]:
        done = subprocess.run([PROGRAM, *command, "map", "-"], input=b"", capture_output=True)
        assert (done.returncode, done.stderr) == (1, b"segfind: - lists no seedlings\n")
        assert len(done.stdout.splitlines()) == lines


def test_a_closed_pipe_ends_it_quietly():
    write_panel(20_000, lambda at: f"p{at}")
    pipe = subprocess.PIPE
    with subprocess.Popen([PROGRAM, "segments", "map", "rows"], stdout=pipe, stderr=pipe) as child:
        child.stdout.readline()
        child.stdout.close()
        assert (child.stderr.read(), child.wait()) == (b"", 141)


test_segments_match_a_plain_scan()
test_the_best_of_a_large_population_is_found()
test_cores_that_share_a_file_match_the_plain_version()
test_the_top_is_found_while_the_cores_sieves_narrow()
test_select_matches_the_plain_version_on_all_cores()
test_select_is_exact_on_long_rows_of_the_widest_map()
test_the_first_bad_line_ends_a_listing_that_cores_share()
test_a_pipe_that_nothing_filled_is_a_mistake()
test_a_closed_pipe_ends_it_quietly()
test_regions_match_a_plain_scan()
