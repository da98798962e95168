"""Writes the rig and the show of a whole park day, for timing.

Usage: python3 demo/park_day.py RIG.csv SHOW.csv [SCENES]

There are 48 joints at 250 frames a second. In each scene of about ten seconds a third of them hold
still, and the rest swing within 120 degrees either way. The 5,760 scenes take about 5 GB.
"""
import math
import random
import sys

JOINTS = [f"joint {number}" for number in range(48)]
SCENE_FRAMES = [2500, 2350, 2650, 2410, 2590, 2275, 2725, 2500, 2463, 2537, 2300, 2700]
rng = random.Random(1)
pose = [rng.uniform(-60, 60) for _ in JOINTS]


def scene_rows(frames):
    """Rows that start and end at rest in the pose, with @ in place of the scene's name."""
    still = rng.sample(range(len(JOINTS)), len(JOINTS) // 3)
    columns = []
    for joint, home in enumerate(pose):
        swing = 0 if joint in still else rng.uniform(0.3, 1) * (120 - abs(home))
        cycles = rng.randint(1, 6)
        phases = (math.pi * frame / frames for frame in range(frames))
        columns.append([home + swing * math.sin(x) ** 2 * math.sin(2 * cycles * x) for x in phases])
    rows = (",".join(f"{angle:.3f}" for angle in row) for row in zip(*columns))
    return "".join(f"@,{row}\n" for row in rows).encode()


with open(sys.argv[1], "w") as rig:
    print("joint,inertia_kgm2,friction_nm,load_nm,rest_load_nm,continuous_nm,peak_nm", end="", file=rig)
    print(",peak_deg_per_s,service_deg,service_reversals", file=rig)
    for name in JOINTS:
        loads = [round(rng.uniform(low, high), 3) for low, high in [(0.05, 3), (0.1, 3), (-9, 9)]]
        print(name, *loads, 1, 12, 150, 600, 400_000_000, 20_000_000, sep=",", file=rig)

scenes = [scene_rows(frames) for frames in SCENE_FRAMES]
with open(sys.argv[2], "wb") as show:
    show.write(f"scene,{','.join(JOINTS)}\n".encode())
    for number in range(int(sys.argv[3]) if len(sys.argv) > 3 else 5760):
        show.write(scenes[number % len(scenes)].replace(b"@", b"scene %d" % number))
