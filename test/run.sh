#!/bin/sh
# Tests the output and exit codes of the built program, $PROGRAM. It runs in an empty folder.
set -eu

# Runs a command, saves what it prints in the files out and err, and checks its exit code.
expect_exit() {
  expected_code=$1
  shift
  code=0
  "$@" > out 2> err || code=$?
  if [ "$code" != "$expected_code" ]; then
    echo "$*: expected exit code $expected_code, but got $code: $(cat err)"
    exit 1
  fi
}

expect_text() {
  grep -qF -- "$2" "$1" || { echo "expected '$2' in $1, but got: $(cat "$1")"; exit 1; }
}

examples=$(dirname "$0")/../examples
check() { "$PROGRAM" --airports "$examples/airports.csv" --rules "$examples/rules.json" "$@"; }

expect_exit 0 check jfk ba 1mar27 lhr
expect_text out 'JFK BA 01MAR27 LHR'

echo 'JFK EK 01MAR27+1 DXB' | expect_exit 1 check
expect_text out "carriers: JFK-DXB is on EK, which isn't allowed"

expect_exit 2 check jfk lhr
expect_text err 'expected a carrier'

expect_exit 0 "$PROGRAM" --help
expect_text out usage

if [ -w /dev/full ]; then
  to_full_disk() { "$@" > /dev/full; }
  expect_exit 3 to_full_disk "$PROGRAM" --help
fi
