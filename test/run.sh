#!/bin/sh
# Tests the output and exit codes of the built program, $PROGRAM. It runs in an empty folder.
set -eu

# Runs a command, saves what it prints in the files out and err, and checks its exit code.
expect_exit() {
  expected_code=$1
  shift
  code=0
  "$@" > out 2> err || code=$?
  if [ "$code" != "$expected_code" ]; then
    echo "$*: expected exit code $expected_code, but got $code: $(cat err)"
    exit 1
  fi
}

expect_text() {
  grep -qF -- "$2" "$1" || { echo "expected '$2' in $1, but got: $(cat "$1")"; exit 1; }
}

house=$(dirname "$0")/../examples/house.json

expect_exit 0 "$PROGRAM" "$house"
expect_text out '4 bays, 4 lifts and 8 ties'

sed 's/"up": 4000/"up": 1000/' "$house" > tight.json
expect_exit 1 "$PROGRAM" tight.json
expect_text out 'the spacing would have to be 1500 mm'

drive=$(dirname "$0")/../examples/drive.json
expect_exit 0 "$PROGRAM" "$drive"
expect_text out '5000  2500       5000  7500  drive'
expect_exit 0 "$PROGRAM" --json "$drive"
expect_text out '"beams":[{"standard":2,"length":5000}]'

expect_exit 2 "$PROGRAM" missing
expect_text err 'no such file or folder'

expect_exit 0 "$PROGRAM" --help
expect_text out usage

# A plan that couldn't be written mustn't look like one that was.
if [ -w /dev/full ]; then
  expect_exit 3 sh -c '"$0" "$1" > /dev/full' "$PROGRAM" "$house"
fi
