#!/usr/bin/env python3
"""Gives the built program, $PROGRAM, a damaged line of 50 MB, and measures its memory."""
import os
import subprocess
from subprocess import PIPE

LINE_BYTES = 50_000_000
HEADER, ROW = b"scene,neck,jaw\n", b"wait,0.000,10.000\n"
RIG = (
    b"joint,inertia_kgm2,friction_nm,load_nm,rest_load_nm,continuous_nm,peak_nm,peak_deg_per_s,"
    b"service_deg,service_reversals\nneck,0,0,0,0,1,1,1,1,1\njaw,0,0,0,0,1,1,1,1,1\n"
)
with open("rig.csv", "wb") as rig:
    rig.write(RIG)


def write_damaged(before, filler, after):
    """Writes a little at a time, since a child's peak memory starts from this script's."""
    with open("damaged.csv", "wb") as file:
        file.write(before)
        for _ in range(100):
            file.write(filler * (LINE_BYTES // 100 // len(filler)))
        file.write(after)


def refusal(*arguments, stdin=None):
    """Returns the message, and the peak memory as a multiple of the line's size."""
    command = [os.environ["PROGRAM"], *arguments, "--rate", "1"]
    with open("out", "wb") as out, open("err", "wb") as err:
        program = subprocess.Popen(command, stdin=stdin, stdout=out, stderr=err)
    _, status, usage = os.wait4(program.pid, 0)
    assert os.waitstatus_to_exitcode(status) == 2 and os.path.getsize("out") == 0, arguments
    with open("err") as err:
        return err.read(2000), usage.ru_maxrss * 1024 / LINE_BYTES


def piped_refusal():
    with subprocess.Popen(["cat", "damaged.csv"], stdout=PIPE) as cat:
        return refusal("rig.csv", "-", stdin=cat.stdout)


for before, filler, expected in [
    (HEADER + ROW, b",", "expected 3 cells, but found 50000001, on line 3"),
    (b"", b",", "the first column must be scene, on line 1"),
    (HEADER, ROW.replace(b"\n", b","), "expected 3 cells, but found 8333101, on line 2"),
]:
    write_damaged(before, filler, b"\n")
    for message, memory in refusal("rig.csv", "damaged.csv"), piped_refusal():
        assert message.endswith(f": {expected}\n"), message
        assert memory <= 5, f"{memory:.0f} times the line's size, for {message}"
