#!/usr/bin/env python3
"""Runs the built program on simulated crosses, and compares all that it prints with a plain scan.

The other tests run vector code a lane at a time, so this is where the real instructions are tried.
"""
import os
import random
import subprocess

rng = random.Random(1)
PARENTS = {"A": "cultivated", "B": "wild", "H": "both"}


def run(*arguments, rows):
    command = [os.environ["PROGRAM"], *arguments]
    done = subprocess.run(command, input=rows, text=True, capture_output=True, check=True)
    return [line.split("\t") for line in done.stdout.splitlines()[1:]]


def write_map(chromosomes):
    with open("map", "w") as file:
        for name, positions in chromosomes.items():
            file.writelines(f"{name} {position}\n" for position in positions)


def simulate(size, errors, unknowns):
    """Returns one chromosome's letters, with a few crossovers."""
    letters = []
    for end in sorted(rng.choices(range(size), k=rng.randrange(4))) + [size]:
        letters += rng.choice("AAHHB") * (end - len(letters))
    for index in range(size):
        if rng.random() < errors:
            letters[index] = rng.choice("ABH")
        if rng.random() < unknowns:
            letters[index] = "-"
    return "".join(letters)


def plain_scan(letters, positions):
    """Returns (kind, from, to, agreeing, unknown, lone) for each line of the listing."""
    known = [index for index, letter in enumerate(letters) if letter != "-"]
    lone = {
        index
        for left, index, right in zip(known, known[1:], known[2:])
        if letters[left] == letters[right] != letters[index]
    }
    if not known:
        return [("unknown", positions[0], positions[-1], 0, len(letters), 0)]

    stretches = [["unknown", 0, known[0] - 1]] if known[0] > 0 else []
    previous = None
    for index in known:
        if index in lone:
            continue
        if previous is None or letters[previous] != letters[index]:
            if previous is not None:
                stretches.append(["change", previous, index])
            stretches.append([PARENTS[letters[index]], index, index])
        stretches[-1][2] = previous = index
    if known[-1] < len(letters) - 1:
        stretches.append(["unknown", known[-1] + 1, len(letters) - 1])

    lines = []
    for kind, first, last in stretches:
        inside = range(first, last + 1)
        lones = [i for i in inside if i in lone]
        agreeing = sum(i not in lone and PARENTS.get(letters[i]) == kind for i in inside)
        unknown = letters.count("-", first, last + 1)
        lines.append((kind, positions[first], positions[last], agreeing, unknown, len(lones)))
        for i in lones:
            lines.append((f"lone-{PARENTS[letters[i]]}", positions[i], positions[i], "-", "-", "-"))
    return lines


def test_segments_match_a_plain_scan():
    sizes = [1, 2, 31, 32, 33, 63, 64, 65, 127, 128, 129, 1000, 4200]
    chromosomes = {f"chr{size}": sorted(rng.sample(range(10**9), size)) for size in sizes}
    write_map(chromosomes)
    rows, expected = "", []
    for number in range(200):
        errors, unknowns = rng.choice([0, 0.01, 0.5]), rng.choice([0, 0.05, 0.6, 0.99])
        rows += f"s{number} "
        for name, positions in chromosomes.items():
            letters = simulate(len(positions), errors, unknowns)
            rows += letters
            for line in plain_scan(letters, positions):
                expected.append([f"s{number}", name, *map(str, line)])
        rows += "\n"
    assert run("segments", "map", "-", rows=rows) == expected


def test_the_best_of_a_large_population_is_found():
    """Hides one good plant among 100 MB of others, with a false one that would look better."""
    size = 50_000
    write_map({"1": range(1000, 1000 * size + 1, 1000)})
    others = [simulate(size, 0.002, 0.05) for _ in range(20)]
    rows = [f"s{number} {rng.choice(others)}\n" for number in range(2000)]
    rows.insert(500, "false " + ("A" * 24_999 + "H").ljust(size, "A") + "\n")
    rows.insert(1500, "best " + ("A" * 24_998 + "H-H").ljust(size, "A") + "\n")
    ranked = run("rank", "map", "-", "--target", "1:25000000", rows="".join(rows))

    assert ranked[0] == "1 best recommended 3998 2000 0 24998000-24999000 25001000-25002000".split()
    assert "- false unclear - - - - -".split() in ranked
    assert sorted(line[1] for line in ranked) == sorted(row.partition(" ")[0] for row in rows)
    order = [(int(line[3]), int(line[5])) for line in ranked if line[2] == "recommended"]
    assert len(order) > 100 and order == sorted(order)


test_segments_match_a_plain_scan()
test_the_best_of_a_large_population_is_found()
