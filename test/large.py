#!/usr/bin/env python3
"""Compares the built program, $PROGRAM, with a frame-by-frame sum, on a show of 77 million angles.

The show is one scene played 300 times under different names. It opens and closes at a standstill,
so the whole show's figures follow from one scene's.
"""
import math
import os
import random
import re
import subprocess

from rigs import RIG_HEADER

JOINTS, FRAMES, SCENES, RATE = 64, 4000, 300, 1000
INERTIA, FRICTION, LOAD, REST_LOAD, CONTINUOUS = 0.01, 1.5, -4, 2, 6
SERVICE_DEGREES, SERVICE_REVERSALS = 10**10, 10**8
rng = random.Random(1)


def random_angles(top_step):
    """Thousandths of a degree, out from 0 with pauses and turns, and back the same way."""
    angles = [0, 0]
    while len(angles) < FRAMES // 2:
        step = rng.choice([0, rng.randint(-top_step, top_step)])
        for _ in range(rng.randint(1, 150)):
            angles.append(angles[-1] + step)
    return angles[: FRAMES // 2] + angles[FRAMES // 2 - 1 :: -1]


def expected_figures(angles):
    steps = [after - before for before, after in zip([0] + angles, angles)]
    torques = [
        INERTIA * math.radians((step - before) / 1000) * RATE**2
        + FRICTION * ((step > 0) - (step < 0))
        + LOAD
        for before, step in zip([0] + steps, steps)
    ]
    moves = [step for step in steps if step]
    reversals = SCENES * sum(a * b < 0 for a, b in zip(moves, moves[1:] + moves[:1]))
    travel = SCENES * sum(map(abs, steps))
    frames = SCENES * FRAMES + 2
    squares = SCENES * sum(torque**2 for torque in torques) + 2 * LOAD**2
    rest = (squares - CONTINUOUS**2 * frames) / RATE / (CONTINUOUS**2 - REST_LOAD**2)
    return [
        max(map(abs, steps)) * RATE / 1000,
        math.ceil(max(map(abs, torques)) * 1000) / 1000,
        math.ceil(math.sqrt(squares / frames) * 1000) / 1000,
        math.ceil(travel / 100) / 10,
        reversals,
        max(0, math.ceil(rest)),
        min(SERVICE_DEGREES * 1000 // travel, SERVICE_REVERSALS // reversals),
    ]


names = [f"j{joint}" for joint in range(JOINTS)]
columns = [random_angles(5 + joint * joint) for joint in range(JOINTS)]
with open("rig.csv", "w") as rig:
    print(RIG_HEADER, file=rig)
    for name in names:
        loads = [INERTIA, FRICTION, LOAD, REST_LOAD]
        ratings = [CONTINUOUS, 2000, 5000, SERVICE_DEGREES, SERVICE_REVERSALS]
        print(name, *loads, *ratings, sep=",", file=rig)

scene = "".join("@," + ",".join(str(a / 1000) for a in row) + "\n" for row in zip(*columns)).encode()
command = [os.environ["PROGRAM"], "rig.csv", "-", "--rate", str(RATE)]
program = subprocess.Popen(command, stdin=subprocess.PIPE, stdout=subprocess.PIPE)
program.stdin.write(f"scene,{','.join(names)}\n".encode())
for number in range(SCENES):
    program.stdin.write(scene.replace(b"@", b"scene %d" % number))
report = program.communicate()[0].decode()
assert program.returncode == 0, report

summary, joint_table, _ = re.sub(r"\(\d+%\)", "", report).split("\n\n")
actual = [[float(cell) for cell in row.split()[1:]] for row in joint_table.splitlines()[1:]]
expected = [expected_figures(angles) for angles in columns]
for name, got, wanted in zip(names, actual, expected, strict=True):
    assert got == wanted, f"{name}: got {got}, expected {wanted}"
assert summary.startswith(f"PASS: rest {max(row[5] for row in expected)} s"), summary
