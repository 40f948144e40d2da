#!/bin/sh
# Tests the output and exit codes of the built program, $PROGRAM. It runs in an empty folder.
set -eu

# Runs a command, saves what it prints in the files out and err, and checks its exit code.
expect_exit() {
  expected_code=$1
  shift
  code=0
  "$@" > out 2> err || code=$?
  if [ "$code" != "$expected_code" ]; then
    echo "$*: expected exit code $expected_code, but got $code: $(cat err)"
    exit 1
  fi
}

expect_text() {
  grep -qF -- "$2" "$1" || { echo "expected '$2' in $1, but got: $(cat "$1")"; exit 1; }
}

expect_exit 0 "$PROGRAM" show 3 -1 2
expect_text out '| 3 >-< 1 |-| 2 >'

expect_exit 2 "$PROGRAM" show 1 3
expect_text err 'carriage 2 is missing'

expect_exit 1 "$PROGRAM" check 3 -1 2 --spins 1-2
expect_text out 'Not in order after 1 spin'

if [ -w /dev/full ]; then
  expect_exit 3 sh -c '"$PROGRAM" solve 3 -1 2 > /dev/full'
  expect_text err 'the output is incomplete'

  expect_exit 3 sh -c '"$PROGRAM" --help > /dev/full'
  expect_text err 'the output is incomplete'
fi

expect_exit 0 "$PROGRAM" --help
expect_text out usage
