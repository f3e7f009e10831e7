#!/usr/bin/env python3
"""Changes a real file while the built program runs. A simulated standard input is never a file."""
import os
import subprocess

PROGRAM = os.environ["PROGRAM"]
HEADER = "name letters\n"
MAP = "".join(f"c {100 * at}\n" for at in range(1, 9))
PIPE = subprocess.PIPE


def plants(letters):
    """Their listing is far more than a pipe and four cores hold, so the program has to wait."""
    return "".join(f"p{number} {letters}\n" for number in range(200_000))


def write(path, text, mode="w"):
    with open(path, mode) as file:
        file.write(text)


def write_old(text):
    """Dates the file back, so that a change can't fall in the same tick of the disk's clock."""
    write("rows", text)
    os.utime("rows", (0, 0))


def start(arguments, stdin):
    cores = {**os.environ, "STET_CORES": "4"}
    return subprocess.Popen([PROGRAM, *arguments], stdin=stdin, stdout=PIPE, stderr=PIPE, env=cores)


def is_refused(child):
    _, message = child.communicate()
    return child.returncode == 2 and message.endswith(b": it has changed since it was read\n")


def test_a_file_is_watched_after_a_script_has_read_its_header():
    write_old(HEADER + plants("AAHHHHAA"))
    with open("rows", "rb", buffering=0) as file:
        file.readline()
        child = start(["segments", "map", "-"], file)
    child.stdout.read(1000)
    write("rows", HEADER + plants("AAAAAAAA"))
    assert is_refused(child)


write("map", MAP)
test_a_file_is_watched_after_a_script_has_read_its_header()
