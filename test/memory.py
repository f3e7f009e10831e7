#!/usr/bin/env python3
"""Measures the built program's peak memory on four cores, while its listing is read slowly."""
import os
import subprocess
import time

PROGRAM = os.environ["PROGRAM"]
SIZE = 50_400
MOST_BYTES = 300e6


def write_input(size, rows):
    """Takes a row at a time, since a child's peak counts this script's own."""
    with open("map", "w") as file:
        file.writelines(f"chr{1 + 12 * at // size} {1000 * at}\n" for at in range(size))
    with open("rows", "w") as file:
        file.writelines(rows)


def peak_of_listing():
    command, cores = [PROGRAM, "segments", "map", "rows"], {**os.environ, "STET_CORES": "4"}
    child = subprocess.Popen(command, stdout=subprocess.PIPE, env=cores)
    time.sleep(1)
    while child.stdout.read(1 << 16):
        pass
    _, status, usage = os.wait4(child.pid, 0)
    assert status == 0
    return usage.ru_maxrss * 1024


def test_noisy_rows_take_little_memory():
    write_input(SIZE, (f"p{number} {'AAHH' * (SIZE // 4)}\n" for number in range(1500)))
    peak = peak_of_listing()
    assert peak < MOST_BYTES, peak


test_noisy_rows_take_little_memory()
