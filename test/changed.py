#!/usr/bin/env python3
"""Changes a show while the built program, $PROGRAM, is reading it.

Each way of handing over a file is tried with each kind of change, and with none. The program is
stopped partway through the file, so nothing depends on lucky timing.
"""
import itertools
import os
import signal
import subprocess
import sys
import time
from subprocess import PIPE

from rigs import RIG_HEADER

if not os.path.exists("/proc/self/io"):
    with open(os.environ["SKIP_FILE"], "w") as reason:
        reason.write("this system doesn't say how much a program has read")
    sys.exit()

# Its angles have spaces, so that the show is slow to read.
ROWS, STILL, JUMP = 2_000_000, b"wait, 0.000\n", b"wait, 9.000\n"


def show_with_jump_at(row):
    return b"scene,neck\n" + STILL * row + JUMP + STILL * (ROWS - row - 1)


OLD, NEW = show_with_jump_at(ROWS - 10), show_with_jump_at(10)
with open("rig.csv", "w") as rig:
    print(RIG_HEADER, file=rig)
    print("neck,0,0,0,0,10,30,90,1000,1000", file=rig)


def stop_partway(program):
    """Returns False if the program got too far before it could be stopped."""
    while True:
        os.kill(program.pid, signal.SIGSTOP)
        state = os.waitid(os.P_PID, program.pid, os.WSTOPPED | os.WEXITED | os.WNOWAIT)
        if state.si_code != os.CLD_STOPPED:
            return False
        with open(f"/proc/{program.pid}/io") as counts:
            bytes_read = int(counts.readline().split()[1])
        if bytes_read > 1 << 20:
            return bytes_read < len(OLD) // 2
        os.kill(program.pid, signal.SIGCONT)
        time.sleep(0.001)


def run(way, change):
    """Gives the program the old show, and returns its exit code, output and errors."""
    argument, flags, title, is_deleted = way
    for _ in range(20):
        with open("show.csv", "wb", buffering=0) as writer:
            writer.write(title + OLD)
            os.utime(writer.fileno(), (0, 0))
            file = os.open("show.csv", flags)
            os.read(file, len(title))
            if is_deleted:
                os.remove("show.csv")
            command = [os.environ["PROGRAM"], "rig.csv", argument, "--rate", "250"]
            program = subprocess.Popen(command, stdin=file, stdout=PIPE, stderr=PIPE, text=True)
            os.close(file)
            try:
                is_partway = stop_partway(program)
                change(writer.fileno(), len(title))
            finally:
                os.kill(program.pid, signal.SIGCONT)
                out, err = program.communicate()
        if is_partway:
            return program.returncode, out, err
    raise AssertionError("the program was never stopped in time")


def overwrite(file, start):
    os.pwrite(file, NEW, start)


def touch(file, _start):
    os.utime(file)


def add_a_row_and_keep_the_time(file, _start):
    os.write(file, STILL)
    os.utime(file, (0, 0))


def drop_the_jump(file, start):
    os.ftruncate(file, start + len(OLD) - 20 * len(STILL))


def leave_alone(_file, _start):
    pass


NAMED = [(name, os.O_RDONLY, b"", False) for name in ("show.csv", "/dev/stdin")]
FLAGS = [os.O_RDONLY, os.O_RDWR, os.O_RDWR | os.O_APPEND]
REDIRECTED = list(itertools.product(["-"], FLAGS, [b"", b"title\n"], [False, True]))

expected = run(NAMED[0], leave_alone)
assert expected[0] == 1 and "exceeds its peak speed at 7999.960 s" in expected[1], expected

failures = []
for way in NAMED + REDIRECTED:
    assert run(way, leave_alone) == expected, way
    name = "standard input" if way[0] == "-" else way[0]
    refusal = (2, "", f'dutycheck: "{name}": it has changed since it was read\n')
    for change in overwrite, touch, add_a_row_and_keep_the_time, drop_the_jump:
        outcome = run(way, change)
        if outcome != refusal:
            failures.append(f"{way}, {change.__name__}: {outcome}"[:150])
assert not failures, "\n".join([f"{len(failures)} runs weren't refused:"] + failures)
