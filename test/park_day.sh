#!/bin/sh
# Runs part of a park day through the built program, $PROGRAM, by each way that it has of reading.
# Every scene's figures have to come out the same.
set -eu

python3 "$(dirname "$0")/../demo/park_day.py" rig.csv show.csv 60

# Without their last zeros the angles are read in blocks, and with spaces one at a time.
sed -E 's/(\.[0-9][0-9])0/\1/g' show.csv > trimmed.csv
sed 's/,/, /g' show.csv > spaced.csv

check() {
  "$PROGRAM" rig.csv "$1" --rate "$rate" --scenes || echo "exit code $?"
}

for rate in 250 2000; do
  cat spaced.csv | check - > "expected$rate"
  check show.csv | cmp - "expected$rate"
  check trimmed.csv | cmp - "expected$rate"
done

grep -q '^PASS' expected250
grep -q '^scene 59  *joint 47 ' expected250
grep -q 'exceeds its peak torque' expected2000
grep -qx 'exit code 1' expected2000

# Several cores meet a bad line at once, and the first in the file is the one reported.
sed '100000s/$/1/; 125000s/$/1/' show.csv > bad.csv
check bad.csv > out 2>&1
grep -q 'joint 47 must be .*, on line 100000$' out
grep -qx 'exit code 2' out
