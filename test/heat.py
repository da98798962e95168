#!/usr/bin/env python3
"""Compares the built program, $PROGRAM, with a separate model of heat, on a 16-hour show.

The show has 14.4 million frames. Its scenes are of two kinds, and each opens and closes at a
standstill. So the model follows each kind a frame at a time, and then the day a scene at a time.
"""
import math
import os
import subprocess

from rigs import RIG_HEADER

RATE, FRAMES, SCENES = 250, 2500, 5760
INERTIA, FRICTION, LOAD, REST_LOAD = 2, 3, 4, 2

# Each joint's time constant and continuous rating.
JOINTS = {"quick": (45.5, 10), "slow": (9000, 6.2), "slowest": (100000, 5)}
KINDS = ["roar" if number in (7, 8, 2900, 2901, 2902, 5750) else "nod" for number in range(SCENES)]


def angles_of(swing):
    """Thousandths of a degree, out and back three times."""
    phases = (3 * math.pi * frame / (FRAMES - 3) for frame in range(FRAMES - 2))
    return [round(1000 * swing * math.sin(phase) ** 2) for phase in phases] + [0, 0]


def torques_of(angles):
    steps = [after - before for before, after in zip([0] + angles, angles)]
    return [
        INERTIA * math.radians((step - before) / 1000) * RATE**2
        + FRICTION * ((step > 0) - (step < 0))
        + LOAD
        for before, step in zip([0] + steps, steps)
    ]


ANGLES = {"nod": angles_of(12), "roar": angles_of(170)}
TORQUES = {kind: torques_of(angles) for kind, angles in ANGLES.items()}


class Model:
    def __init__(self, time_constant, rating, played=range(SCENES)):
        self.time_constant, self.rating, self.played = time_constant, rating, played
        self.resting = (REST_LOAD / rating) ** 2
        self.gains = {kind: self.frames(0, kind)[-1] for kind in TORQUES}

    def after(self, heat, torque, seconds):
        settled = (torque / self.rating) ** 2
        return settled + (heat - settled) * math.exp(-seconds / self.time_constant)

    def frames(self, heat, kind):
        return [heat := self.after(heat, torque, 1 / RATE) for torque in TORQUES[kind]]

    def show(self, heat):
        """The highest heat, its scene, and the heat at the end."""
        starts = {}
        for number in self.played:
            starts[number] = heat
            heat = self.after(heat, 0, FRAMES / RATE) + self.gains[KINDS[number]]

        # Of the scenes of one kind, the one that starts hottest gets hottest.
        peaks = []
        for kind in TORQUES:
            start, number = max((starts[n], n) for n in self.played if KINDS[n] == kind)
            peaks.append((max(self.frames(start, kind)), f"{kind}{number}"))
        return *max(peaks), self.after(heat, LOAD, 2 / RATE)

    def day(self, rest):
        """The highest heat and its scene, in each of enough shows to settle."""
        heat, shows = self.resting, []
        for _ in range(40):
            *peak, end = self.show(heat)
            shows.append(peak)
            heat = self.after(end, REST_LOAD, rest)
        return shows


def run(show, *options, **streams):
    command = [os.environ["PROGRAM"], "rig.csv", show, "--rate", str(RATE), "--top", "0", *options]
    program = subprocess.run(command, stdout=subprocess.PIPE, text=True, **streams)
    return program.returncode, [part.splitlines() for part in program.stdout.split("\n\n")]


def expected_heat_rows(rest):
    rows = []
    for name, model in models.items():
        shows = model.day(rest)
        percents = [f"{math.ceil(100 * heat)}%" for heat, _ in (shows[0], max(shows))]
        rows.append([name, max(shows)[1], *percents])
    return rows


def check_least_rest(*options):
    code, (verdict, joint_table, heat_table) = run("show.csv", *options)
    assert code == 0, verdict
    rests = [int(row.split()[-2]) for row in joint_table[1:]]
    for (name, model), rest in zip(models.items(), rests, strict=True):
        assert max(model.day(rest))[0] <= 1, f"{name} overheats with {rest} s"
        assert rest == 0 or max(model.day(rest - 1))[0] > 1 - 1e-6, f"{name} needs less than {rest} s"
    assert verdict[0].startswith(f"PASS: rest {max(rests)} s"), verdict
    assert [row.split() for row in heat_table[1:]] == expected_heat_rows(max(rests)), heat_table
    return verdict, joint_table, rests


with open("rig.csv", "w") as rig:
    print(RIG_HEADER, "thermal_s", sep=",", file=rig)
    for name, (time_constant, rating) in JOINTS.items():
        loads = [INERTIA, FRICTION, LOAD, REST_LOAD]
        print(name, *loads, rating, 100, 500, 10**9, 10**9, time_constant, sep=",", file=rig)

with open("show.csv", "w") as show:
    print("scene", *JOINTS, sep=",", file=show)
    rows = {
        kind: "".join("@" + f",{angle / 1000:.3f}" * len(JOINTS) + "\n" for angle in angles)
        for kind, angles in ANGLES.items()
    }
    for number, kind in enumerate(KINDS):
        show.write(rows[kind].replace("@", f"{kind}{number}"))

models = {name: Model(*figures) for name, figures in JOINTS.items()}

verdict, joint_table, rests = check_least_rest()

# The same show through a pipe, with too short a rest.
short = max(rests) * 9 // 10
with subprocess.Popen(["cat", "show.csv"], stdout=subprocess.PIPE) as cat:
    code, (verdict, piped_table, heat_table) = run("-", "--rest", str(short), stdin=cat.stdout)
expected = [f"FAIL: rest {short} s is too short. The least is {max(rests)} s."]
for name, model in models.items():
    hot = [number for number, (heat, _) in enumerate(model.day(short), 1) if heat > 1]
    expected += [f"  {name} overheats in show {number}." for number in hot[:1]]
assert code == 1 and verdict[:-2] == expected, verdict
assert piped_table == joint_table, piped_table
assert [row.split() for row in heat_table[1:]] == expected_heat_rows(short), heat_table

# The same show without every third scene, which takes out the first and some of the roars.
skipped = [f"{KINDS[number]}{number}" for number in range(0, SCENES, 3)]
played = [number for number in range(SCENES) if number % 3]
models = {name: Model(*figures, played) for name, figures in JOINTS.items()}
verdict, _, _ = check_least_rest(*(f"--skip={name}" for name in skipped))
assert verdict[1] == "The show lasts 38400.008 s.", verdict[1]
assert verdict[2:-1] == [f"Skipped: {name} (10.000 s)." for name in skipped], verdict
