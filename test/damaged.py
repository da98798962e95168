#!/usr/bin/env python3
"""Gives the built program, $PROGRAM, damaged lines of 50 MB, and measures its memory.

Each kind of damage is tried as a row and as the header, of the show and of the rig.
"""
import os
import re
import subprocess
from subprocess import PIPE

from rigs import RIG_HEADER

LINE_BYTES = 50_000_000
HEADER, ROW = b"scene,neck,jaw\n", b"wait,0.000,10.000\n"
RIG = RIG_HEADER.encode() + b"\nneck,0,0,0,0,1,1,1,1,1\njaw,0,0,0,0,1,1,1,1,1\n"
with open("rig.csv", "wb") as rig:
    rig.write(RIG)


def write_damaged(before, filler, after):
    """Writes a little at a time, since a child's peak memory starts from this script's."""
    with open("damaged.csv", "wb") as file:
        file.write(before)
        for _ in range(100):
            file.write(filler * (LINE_BYTES // 100 // len(filler)))
        file.write(after)


def refusal(*arguments, stdin=None):
    """Returns the message, and the peak memory as a multiple of the line's size."""
    command = [os.environ["PROGRAM"], *arguments, "--rate", "1"]
    with open("out", "wb") as out, open("err", "wb") as err:
        program = subprocess.Popen(command, stdin=stdin, stdout=out, stderr=err)
    _, status, usage = os.wait4(program.pid, 0)
    assert os.waitstatus_to_exitcode(status) == 2 and os.path.getsize("out") == 0, arguments
    with open("err") as err:
        return err.read(2000), usage.ru_maxrss * 1024 / LINE_BYTES


def piped_refusal():
    with subprocess.Popen(["cat", "damaged.csv"], stdout=PIPE) as cat:
        return refusal("rig.csv", "-", stdin=cat.stdout)


failures = []


def check(case, outcome, expected):
    """Some of the rig's messages end with advice in parentheses."""
    message, memory = outcome
    if memory > 5 or not re.search(rf"{re.escape(expected)}( \(.*\))?\n$", message):
        failures.append(f"{case}: {memory:.1f} times the line's size, and {message[:100]!r}")


def check_show(case, expected):
    check(f"{case} in a file", refusal("rig.csv", "damaged.csv"), expected)
    check(f"{case} in a pipe", piped_refusal(), expected)


# Each line is a start, a filler over and over, and an end. Then comes why it's refused as a row.
for start, filler, end, reason in [
    (b"", b",", b"", "expected 3 cells, but found 50000001"),
    (b"", ROW.replace(b"\n", b","), b"", "expected 3 cells, but found 8333101"),
    (HEADER.replace(b"\n", b","), b' "1," ,', b"", "expected 3 cells, but found 7142804"),
    (b"", b"x,", b'x"', "an unquoted cell contains a quote"),
    (b"", ROW.replace(b"\n", b"\r"), b"x", "a CR isn't followed by an LF"),
    (b'"', b",", b"", "a quote isn't closed"),
    (b"scene,ne", b"\0", b"", "expected 3 cells, but found 2"),
    (b"", b"x", b",1,x", "with at most 3 decimal places"),
    (b"wait,1,", b"1", b"", "with at most 3 decimal places"),
    (b"", b"\xff,", b"", "the line isn't UTF-8"),
]:
    case = start + filler + b"..." + end
    write_damaged(HEADER + ROW + start, filler, end + b"\n" + ROW * 200_000)
    check_show(f"{case} as a row", f"{reason}, on line 3")

    write_damaged(b"\n" + start, filler, end + b"\n" + ROW)
    check_show(f"{case} as the header", ", on line 2")

    # The rig is only UTF-8 or not as a whole.
    if b"\xff" not in filler:
        check(f"{case} as the rig's header", refusal("damaged.csv", "none"), ", on line 2")
        write_damaged(RIG + start, filler, end + b"\n")
        check(f"{case} as a joint", refusal("damaged.csv", "none"), ", on line 4")

assert not failures, "\n".join([f"{len(failures)} lines were badly refused:"] + failures)
