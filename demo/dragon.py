"""Prints the dragon's 90-second show as CSV.

Usage: python3 demo/dragon.py [FRAMES_PER_SECOND]
"""
import math
import sys

JOINTS = ["neck", "head", "jaw", "wings", "tail", "eyelids"]

# Each scene's name and seconds, and for each joint that moves, its swing in degrees and how many
# times it goes out and back.
SCENES = [
    ("asleep", 15, {"neck": (3, 3), "wings": (2, 3), "tail": (8, 2)}),
    ("wakes", 10, {"neck": (35, 1), "head": (-25, 2), "eyelids": (60, 4)}),
    ("speech", 30, {"neck": (20, 4), "head": (15, 9), "jaw": (12, 75), "eyelids": (60, 7)}),
    ("roar", 8, {"neck": (45, 4), "head": (30, 4), "jaw": (40, 2), "wings": (70, 2)}),
    ("takes flight", 17, {"neck": (30, 8), "wings": (60, 10), "tail": (-40, 8)}),
    ("settles", 10, {"neck": (15, 1), "tail": (10, 1), "eyelids": (60, 2)}),
]

rate = int(sys.argv[1]) if len(sys.argv) > 1 else 50
print("scene," + ",".join(JOINTS))
for name, seconds, moves in SCENES:
    frames = seconds * rate
    for frame in range(frames):
        angles = []
        for joint in JOINTS:
            swing, cycles = moves.get(joint, (0, 0))
            angles.append(swing * math.sin(math.pi * cycles * frame / frames) ** 2)
        print(name + "," + ",".join(f"{angle:.3f}" for angle in angles))
