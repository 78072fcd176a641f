#!/usr/bin/env python3
"""Gives the next rack's name to a file that it mustn't replace, while the program is running."""
import os
import subprocess
import tempfile
from pathlib import Path

RACK = "pieces,length,width,thickness\n1,400,100,3\n"

# The week and its list are both too long for a pipe, so the program has to wait for this script.
WEEK = "exercise,plates,length,width,thickness\nTile,40000,4,5,1\n" + "\n" * 2_000_000
WITH_RACK = ["--rack", "rack.csv"]
NEXT = Path("next.csv")
TOP = os.getcwd()


def start(options, stdout=subprocess.PIPE, pass_fds=()):
    """Returns once the program is reading its week, and so has had its first look at next.csv."""
    os.chdir(tempfile.mkdtemp(dir=TOP))
    Path("rack.csv").write_text(RACK)
    Path("week.csv").write_text(WEEK)
    command = "--blade 1250 --hold 4 --sheet 2000x1000 --keep 200x200 --next-rack next.csv".split()
    program = subprocess.Popen([os.environ["PROGRAM"], *command, *options], text=True,
                               pass_fds=pass_fds,
                               stdin=subprocess.PIPE, stdout=stdout, stderr=subprocess.PIPE)
    program.stdin.write(WEEK)
    return program


def start_printing(options, pass_fds=()):
    program = start(options, pass_fds=pass_fds)
    program.stdin.close()
    assert program.stdout.readline()
    return program


def finish(program):
    """Returns the exit code and the message."""
    program.stdin.close()
    if program.stdout:
        assert "\nTotal" in program.stdout.read()
    return program.wait(), program.stderr.read()


def expect_refusal(program, reason):
    code, message = finish(program)
    assert code == 3 and f"wasn't saved: --next-rack would overwrite {reason}" in message, message


for begin in [start, start_printing]:
    for options, change, reason in [
        (WITH_RACK, lambda: os.symlink("rack.csv", NEXT), "the rack"),
        (WITH_RACK, lambda: os.link("rack.csv", NEXT), "the rack"),
        (WITH_RACK, lambda: os.symlink("week.csv", NEXT), "a file that isn't a rack"),
        (WITH_RACK, lambda: NEXT.write_text("Order more rods\n"), "a file that isn't a rack"),
        ([], lambda: NEXT.write_text(RACK), "a file that isn't empty"),
    ]:
        program = begin(options)
        change()
        contents = NEXT.read_text()
        expect_refusal(program, reason)
        assert NEXT.read_text() == contents

    # What could have been replaced at the start still can be.
    for options, contents in [(WITH_RACK, RACK), ([], "")]:
        program = begin(options)
        NEXT.write_text(contents)
        assert finish(program) == (0, "") and NEXT.read_text() != contents

# The rack that was read is moved there, and another takes its name.
program = start_printing(WITH_RACK)
os.rename("rack.csv", NEXT)
Path("rack.csv").write_text(RACK)
expect_refusal(program, "the rack")
assert NEXT.read_text() == RACK

# The rack was piped in, and its file is then linked there.
reader, writer = os.pipe()
os.write(writer, RACK.encode())
os.close(writer)
program = start_printing(["--rack", f"/dev/fd/{reader}"], pass_fds=[reader])
os.symlink("rack.csv", NEXT)
expect_refusal(program, "what may be the rack that was piped in")
assert NEXT.read_text() == RACK

with open(f"{TOP}/list.txt", "w") as printed:
    program = start(WITH_RACK, stdout=printed)
    os.symlink(printed.name, NEXT)
    expect_refusal(program, "the list")
    assert "\nTotal" in NEXT.read_text()
