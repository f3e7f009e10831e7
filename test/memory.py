#!/usr/bin/env python3
"""Measures the built program's peak memory on four cores, while its listing is read slowly."""
import os
import random
import subprocess
import time
import zlib

PROGRAM = os.environ["PROGRAM"]
SIZE = 50_400
MOST_BYTES = 300e6
rng = random.Random(1)


def write_input(size, rows):
    """Takes a row at a time, since a child's peak counts this script's own."""
    with open("map", "w") as file:
        file.writelines(f"chr{1 + 12 * at // size} {1000 * at}\n" for at in range(size))
    with open("rows", "w") as file:
        file.writelines(rows)


def listing(command, delay):
    """Returns its checksum, and the peak memory."""
    cores = {**os.environ, "STET_CORES": "4"}
    child = subprocess.Popen(command, shell=True, stdout=subprocess.PIPE, env=cores)
    time.sleep(delay)
    checksum = 0
    while text := child.stdout.read(1 << 16):
        checksum = zlib.crc32(text, checksum)
    _, status, usage = os.wait4(child.pid, 0)
    assert status == 0
    return checksum, usage.ru_maxrss * 1024


def check(size, rows):
    """A pipe is cut into pieces in another way, so it says what the lines have to be."""
    write_input(size, rows)
    checksum, peak = listing('"$PROGRAM" segments map rows', delay=1)
    assert peak < MOST_BYTES, (size, peak)
    assert checksum == listing('cat rows | "$PROGRAM" segments map -', delay=0)[0]


def test_noisy_rows_take_little_memory():
    check(SIZE, (f"p{number} {'AAHH' * (SIZE // 4)}\n" for number in range(1500)))


def mixed_rows(size):
    """Batches of clean and noisy rows take turns, so no part of the file foretells the next."""
    for batch in range(16):
        letters = "A" if batch % 2 == 0 else rng.choice(["AH", "ABH", "ABH-"])
        row = "".join(rng.choices(letters, k=size))
        stem = rng.choice(["p", "plate-12-well-"])
        for number in range(rng.randrange(1, 5_000_000 // size)):
            yield f"{stem}{batch}.{number} {row}\n"


def test_any_mix_of_rows_of_any_length_takes_little_memory():
    for size in [240, 2000, 15_000, SIZE, 150_000]:
        check(size, mixed_rows(size))


test_noisy_rows_take_little_memory()
test_any_mix_of_rows_of_any_length_takes_little_memory()
