#!/bin/sh
# Tests the output and exit codes of the built program, $PROGRAM. It runs in an empty folder.
set -eu

# Runs a command, saves what it prints in the files out and err, and checks its exit code.
expect_exit() {
  expected_code=$1
  shift
  code=0
  "$@" > out 2> err || code=$?
  if [ "$code" != "$expected_code" ]; then
    echo "$*: expected exit code $expected_code, but got $code: $(cat err)"
    exit 1
  fi
}

expect_text() {
  grep -qF -- "$2" "$1" || { echo "expected '$2' in $1, but got: $(cat "$1")"; exit 1; }
}

expect_exit 0 "$PROGRAM" show 3 -1 2
expect_text out '| 3 >-< 1 |-| 2 >'

expect_exit 2 "$PROGRAM" show 1 3
expect_text err 'carriage 2 is missing'

expect_exit 1 "$PROGRAM" check 3 -1 2 --spins 1-2
expect_text out 'Not in order after 1 spin'

# Whatever would have been printed, losing it gets the same message and exit code.
expect_lost() {
  expect_exit 3 sh -c '"$PROGRAM" "$@" < /dev/null > /dev/full' sh "$@"
  [ "$(cat err)" = 'turntable: the output is incomplete: "standard output": the disk is full' ] \
    || { echo "$*: lost its output, and said: $(cat err)"; exit 1; }
}

if [ -w /dev/full ]; then
  expect_lost deal --seed 1
  for command in play show minimum check hint solve; do
    expect_lost $command 1 2 3
    expect_lost $command 3 -1 2
  done

  for help in --help -h help; do expect_lost $help; done
  for command in play deal show minimum check hint solve; do
    expect_lost $command --help
    expect_lost $command -h
    expect_lost help $command
  done
fi

expect_exit 0 "$PROGRAM" --help
expect_text out usage
