#!/usr/bin/env python3
"""Changes a show while the built program, $PROGRAM, is reading it.

The program is stopped partway through the file, so nothing depends on lucky timing.
"""
import os
import signal
import subprocess
import sys
import time

if not os.path.exists("/proc/self/io"):
    with open(os.environ["SKIP_FILE"], "w") as reason:
        reason.write("this system doesn't say how much a program has read")
    sys.exit()

ROWS = 4_000_000
TITLE = b"title\n"


def show_with_jump_at(row):
    """Its angles have spaces, so that it's slow to read."""
    still = b"wait, 0.000\n"
    return b"scene,neck\n" + still * row + b"wait, 9.000\n" + still * (ROWS - row - 1)


OLD, NEW = show_with_jump_at(ROWS - 10), show_with_jump_at(10)
with open("rig.csv", "w") as rig:
    print("joint,inertia_kgm2,friction_nm,load_nm,rest_load_nm,continuous_nm,peak_nm", end="", file=rig)
    print(",peak_deg_per_s,service_deg,service_reversals", file=rig)
    print("neck,0,0,0,0,10,30,90,1000,1000", file=rig)


def stop_partway(program):
    """Returns False if the program got too far before it could be stopped."""
    while True:
        os.kill(program.pid, signal.SIGSTOP)
        state = os.waitid(os.P_PID, program.pid, os.WSTOPPED | os.WEXITED | os.WNOWAIT)
        if state.si_code != os.CLD_STOPPED:
            return False
        with open(f"/proc/{program.pid}/io") as counts:
            bytes_read = int(counts.readline().split()[1])
        if bytes_read > 1 << 20:
            return bytes_read < len(OLD) // 2
        os.kill(program.pid, signal.SIGCONT)
        time.sleep(0.001)


def run(mode, title, change):
    """Gives the program the old show after its title, and calls `change` with the file's writer."""
    for _ in range(20):
        with open("show.csv", "wb", buffering=0) as writer:
            writer.write(title + OLD)
            os.utime(writer.fileno(), (0, 0))
            with open("show.csv", mode, buffering=0) as file:
                file.read(len(title))
                command = [os.environ["PROGRAM"], "rig.csv", "-", "--rate", "250"]
                program = subprocess.Popen(command, stdin=file, stdout=subprocess.PIPE, stderr=subprocess.PIPE)
            try:
                is_partway = stop_partway(program)
                change(writer.fileno(), len(title))
            finally:
                os.kill(program.pid, signal.SIGCONT)
                out, err = program.communicate()
        if is_partway:
            return program.returncode, out.decode(), err.decode()
    raise AssertionError("the program was never stopped in time")


def overwrite(file, start):
    os.pwrite(file, NEW, start)


REFUSAL = (2, "", 'dutycheck: "standard input": it has changed since it was read\n')
for mode, title in ("rb", b""), ("rb", TITLE), ("r+b", b""):
    outcome = run(mode, title, overwrite)
    assert outcome == REFUSAL, (mode, title, outcome)
