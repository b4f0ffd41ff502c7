#!/bin/sh
# Tests the output and exit codes of the built program, $PROGRAM. It runs in an empty folder.
set -eu

# Runs a command, saves what it prints in the files out and err, and checks its exit code.
expect_exit() {
  expected_code=$1
  shift
  code=0
  "$@" > out 2> err || code=$?
  if [ "$code" != "$expected_code" ]; then
    echo "$*: expected exit code $expected_code, but got $code: $(cat err)"
    exit 1
  fi
}

expect_text() {
  grep -qF -- "$2" "$1" || { echo "expected '$2' in $1, but got: $(cat "$1")"; exit 1; }
}

expect_exit 2 "$PROGRAM" missing.json missing.csv
expect_text err 'no such file or folder'

expect_exit 0 "$PROGRAM" --help
expect_text out usage

# Every write to /dev/full fails, as on a full disk. Not every system has it.
if [ -c /dev/full ]; then
  echo '{"estate": "Empty", "kinds": [], "towers": []}' > layout.json
  echo 'id,reported,tower,floor,flat,problem,repaired,cost' > tickets.csv
  expect_exit 0 "$PROGRAM" layout.json tickets.csv
  expect_exit 3 sh -c '"$PROGRAM" layout.json tickets.csv > /dev/full'
  expect_text err 'the report is incomplete'
fi
