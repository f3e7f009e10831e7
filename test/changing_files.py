#!/usr/bin/env python3
"""Changes a real file while the built program runs. A simulated standard input is never a file."""
import itertools
import os
import re
import subprocess

PROGRAM = os.environ["PROGRAM"]
HEADER = "name letters\n"
MAP = "".join(f"c {100 * at}\n" for at in range(1, 9))
PIPE = subprocess.PIPE
CHANGED = rb'segfind: "(rows|standard input|/dev/stdin)": it has changed since it was read\n'


def plants(letters):
    """Their listing is far more than a pipe and four cores hold, so the program has to wait."""
    return "".join(f"p{number} {letters}\n" for number in range(200_000))


def write(path, text, mode="w"):
    with open(path, mode) as file:
        file.write(text)


def write_old(text):
    """Dates the file back, so that a change can't fall in the same tick of the disk's clock."""
    write("rows", text)
    os.utime("rows", (0, 0))


def start(arguments, stdin):
    cores = {**os.environ, "STET_CORES": "4"}
    command = [PROGRAM, *arguments]
    return subprocess.Popen(command, stdin=stdin, stdout=PIPE, stderr=PIPE, env=cores)


def is_refused(child):
    """It has to say that the file changed, and nothing else."""
    _, message = child.communicate()
    return child.returncode == 2 and re.fullmatch(CHANGED, message)


def test_a_file_is_watched_after_a_script_has_read_its_header():
    write_old(HEADER + plants("AAHHHHAA"))
    with open("rows", "rb", buffering=0) as file:
        file.readline()
        child = start(["segments", "map", "-"], file)
    child.stdout.read(1000)
    write("rows", HEADER + plants("AAAAAAAA"))
    assert is_refused(child)


# Each has the operand, how standard input is opened, and whether a script has read a header.
SCRIPTED = [("-", "rb", True), ("-", "r+b", True), ("-", "r+b", False)]
WAYS = [("rows", "rb", False), ("/dev/stdin", "rb", False), ("-", "rb", False), *SCRIPTED]


def start_on(text, command, map_name, operand, mode, has_header):
    write_old(HEADER + text if has_header else text)
    with open("rows", mode, buffering=0) as file:
        if has_header:
            file.readline()
        return start([command[0], map_name, operand, *command[1:]], file)


def rewrite():
    with open("rows") as file:
        write("rows", file.read().replace("H", "A"), "r+")


def rewrite_and_remove():
    rewrite()
    os.remove("rows")


def replace():
    write("other", "p1 BBBBBBBB\n")
    os.replace("other", "rows")


def shift():
    """Neither version has a mistake, but a mix of the two does."""
    with open("rows") as file:
        write("rows", "new AAHHHHAA\n" + file.read(), "r+")


def extend():
    write("rows", "more AAAAAAAA\n", "a")


CHANGES = [rewrite, rewrite_and_remove, shift, extend, lambda: os.truncate("rows", 0)]

# These leave the file that's being read as it was.
HARMLESS = [lambda: None, replace, lambda: os.remove("rows"), lambda: os.rename("rows", "moved")]


def test_a_listing_is_whole_or_refused_however_its_file_is_given():
    text = plants("AAHHHHAA")
    whole = subprocess.check_output([PROGRAM, "segments", "map", "-"], input=text.encode())
    for way, act in itertools.product(WAYS, CHANGES + HARMLESS):
        child = start_on(text, ["segments"], "map", *way)
        first = child.stdout.read(1000)
        act()
        if act in CHANGES:
            assert is_refused(child), (way, CHANGES.index(act))
        else:
            assert (first + child.stdout.read(), child.wait()) == (whole, 0), (way, act)


def test_every_command_watches_a_scripts_file_from_the_start():
    """The script's place in the file means nothing after a change. The map holds the run up."""
    os.mkfifo("slow-map")
    commands = [["segments"], ["rank", "--target=c:400"], ["select", "--target=c:400"]]
    for command, way, change in itertools.product(commands, SCRIPTED, CHANGES):
        child = start_on("a AAHHHHAA\nb AHHHHAAA\n", command, "slow-map", *way)
        with open("slow-map", "w") as slow_map:
            change()
            slow_map.write(MAP)
        assert is_refused(child), (command, way, CHANGES.index(change))


write("map", MAP)
test_a_file_is_watched_after_a_script_has_read_its_header()
test_a_listing_is_whole_or_refused_however_its_file_is_given()
test_every_command_watches_a_scripts_file_from_the_start()
