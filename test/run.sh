#!/bin/sh
# Tests the output and exit codes of the built program, $PROGRAM. It runs in an empty folder.
set -eu
examples=$(dirname "$0")/../examples

# Runs a command, saves what it prints in the files out and err, and checks its exit code.
expect_exit() {
  expected_code=$1
  shift
  code=0
  "$@" > out 2> err || code=$?
  if [ "$code" != "$expected_code" ]; then
    echo "$*: expected exit code $expected_code, but got $code: $(cat err)"
    exit 1
  fi
}

expect_text() {
  grep -qF -- "$2" "$1" || { echo "expected '$2' in $1, but got: $(cat "$1")"; exit 1; }
}

expect_exit 0 "$PROGRAM" "$examples/two_fields.json"
expect_text out 'East        990   100    890'

# Cedar is the only field with CO2, so without it the vent has no source.
sed 's/"C4+": 3, "CO2": 4/"C4+": 7/' "$examples/day.json" > sweet.json
expect_exit 1 "$PROGRAM" sweet.json
expect_text err 'terminal "Shore": 118,000 kg of "CO2" was measured here, but no field upstream supplied any'

expect_exit 0 "$PROGRAM" --json --opening "$examples/empty_line.json" "$examples/monday.json"
mv out last.json
expect_exit 0 "$PROGRAM" --opening last.json "$examples/tuesday.json"
expect_text out 'West          0     0    200      200        0'

expect_exit 2 "$PROGRAM" missing
expect_text err 'no such file or folder'

if [ -w /dev/full ]; then
  expect_exit 3 sh -c '"$0" "$1" > /dev/full' "$PROGRAM" "$examples/day.json"
  expect_text err 'the output is incomplete'
fi

expect_exit 0 "$PROGRAM" --help
expect_text out usage
