#!/bin/sh
# Runs the README's examples through the built program, $PROGRAM.
set -eu

demo=$(dirname "$0")/../demo
python3 "$demo/dragon.py" > show.csv

"$PROGRAM" "$demo/rig.csv" show.csv --rate 50 > out
grep -qxF 'PASS: rest 33 s between shows, for up to 29.25 shows an hour.' out
grep -qxF 'Service is first due on eyelids, after 12821 shows.' out

code=0
"$PROGRAM" "$demo/rig.csv" show.csv --rate 65 > out || code=$?
[ "$code" = 1 ]
grep -qF 'neck exceeds its peak torque at 42.338 s, in roar.' out

"$PROGRAM" "$demo/rig_thermal.csv" show.csv --rate 50 > out
grep -qxF 'PASS: rest 71 s between shows, for up to 22.35 shows an hour.' out
grep -qxF 'neck  settles            75%     100%' out

"$PROGRAM" "$demo/rig_thermal.csv" show.csv --rate 50 --rest 90 > out
grep -qxF 'PASS: rest 90 s is enough, for up to 19.99 shows an hour. The least is 71 s.' out

code=0
"$PROGRAM" "$demo/rig_thermal.csv" show.csv --rate 50 --rest 33 > out || code=$?
[ "$code" = 1 ]
grep -qxF '  neck overheats in show 2.' out
grep -qxF 'neck  settles            75%     115%' out

"$PROGRAM" "$demo/rig_thermal.csv" show.csv --rate 50 --skip roar > out
grep -qxF 'PASS: rest 37 s between shows, for up to 30.24 shows an hour.' out
grep -qxF 'The show lasts 82.040 s.' out
grep -qxF 'Skipped: roar (8.000 s).' out
grep -qxF 'neck  settles            65%     100%' out
