#!/bin/sh
# Tests the output and exit codes of the built program, $PROGRAM. It runs in an empty folder.
set -eu

# Runs a command, saves what it prints in the files out and err, and checks its exit code.
expect_exit() {
  expected_code=$1
  shift
  code=0
  "$@" > out 2> err || code=$?
  if [ "$code" != "$expected_code" ]; then
    echo "$*: expected exit code $expected_code, but got $code: $(cat err)"
    exit 1
  fi
}

expect_text() {
  grep -qF -- "$2" "$1" || { echo "expected '$2' in $1, but got: $(cat "$1")"; exit 1; }
}

head -n 1 "$(dirname "$0")/../demo/rig.csv" > rig.csv
echo neck,0,0,20,0,10,30,20,1000,1000 >> rig.csv
printf 'scene,neck\nnod,0\nnod,10\nnod,0\n' > show.csv

expect_exit 0 "$PROGRAM" rig.csv show.csv --rate 1
expect_text out 'PASS: rest 15 s'

expect_exit 1 "$PROGRAM" rig.csv - --rate 3 < show.csv
expect_text out 'neck exceeds its peak speed'

# A named pipe is written while it's read, and mustn't be taken for a file that has changed.
mkfifo rig.pipe show.pipe
(sleep 0.1; cat rig.csv) > rig.pipe &
(sleep 0.3; cat show.csv) > show.pipe &
expect_exit 0 "$PROGRAM" rig.pipe show.pipe --rate 1
expect_text out 'PASS: rest 15 s'

(sleep 0.1; head -n 2 show.csv; sleep 0.1; tail -n +3 show.csv) > show.pipe &
expect_exit 0 "$PROGRAM" rig.csv - --rate 1 < show.pipe
expect_text out 'PASS: rest 15 s'

expect_exit 2 "$PROGRAM" rig.csv missing --rate 1
expect_text err 'no such file or folder'

expect_exit 0 "$PROGRAM" --help
expect_text out usage
