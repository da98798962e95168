#!/bin/sh
# Runs part of a park day through the built program, $PROGRAM, by each way that it has of reading.
# Every scene's figures have to come out the same.
set -eu

python3 "$(dirname "$0")/../demo/park_day.py" rig.csv show.csv 60

# Without their last zeros the angles are read in blocks, and with spaces one at a time.
sed -E 's/(\.[0-9][0-9])0/\1/g' show.csv > trimmed.csv
sed 's/,/, /g' show.csv > spaced.csv

check() {
  "$PROGRAM" rig.csv "$1" --rate "$rate" --scenes || echo "exit code $?"
}

for rate in 250 2000; do
  cat spaced.csv | check - > "expected$rate"
  check show.csv | cmp - "expected$rate"
  check trimmed.csv | cmp - "expected$rate"
done

grep -q '^PASS' expected250
grep -q '^scene 59  *joint 47 ' expected250
grep -q 'exceeds its peak torque' expected2000
grep -qx 'exit code 1' expected2000

# Skipping scenes is the same as deleting their rows. The first and the last are among them.
grep -vE '^scene (0|1|30|59),' show.csv > shorter.csv
set -- --rate 250 --scenes --skip 'scene 59' --skip 'scene 1' --skip 'scene 30' --skip 'scene 0'
"$PROGRAM" rig.csv shorter.csv --rate 250 --scenes > shorter
sed '2a\
Skipped: scene 59 (10.800 s).\
Skipped: scene 1 (9.400 s).\
Skipped: scene 30 (10.900 s).\
Skipped: scene 0 (10.000 s).' shorter > expected
"$PROGRAM" rig.csv show.csv "$@" | cmp - expected
"$PROGRAM" rig.csv trimmed.csv "$@" | cmp - expected
cat spaced.csv | "$PROGRAM" rig.csv - "$@" | cmp - expected

# Several cores meet a bad line at once, and the first in the file is the one reported.
sed '100000s/$/1/; 125000s/$/1/' show.csv > bad.csv
check bad.csv > out 2>&1
grep -q 'joint 47 must be .*, on line 100000$' out
grep -qx 'exit code 2' out
