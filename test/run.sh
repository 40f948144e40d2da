#!/bin/sh
# Tests the output and exit codes of the built program, $PROGRAM. It runs in an empty folder.
set -eu
. "$(dirname "$0")/helpers.sh"

run "$PROGRAM" show 3 -1 2
expect_exit 0
expect_printed '| 3 >-< 1 |-| 2 >'

run "$PROGRAM" show 1 3
expect_refused 'carriage 2 is missing'

run "$PROGRAM" check 3 -1 2 --spins 1-2
expect_exit 1
expect_printed 'Not in order after 1 spin'

to_full_disk() { "$PROGRAM" "$@" < /dev/null > /dev/full; }

# Whatever would have been printed, losing it gets the same message and exit code.
expect_lost() {
  run to_full_disk "$@"
  expect_error 3 'the output is incomplete: "standard output": the disk is full'
}

if [ -w /dev/full ]; then
  expect_lost deal --seed 1
  for command in play show minimum check hint solve; do
    expect_lost $command 1 2 3
    expect_lost $command 3 -1 2
  done

  for help in --help -h help; do expect_lost $help; done
  for command in play deal show minimum check hint solve; do
    expect_lost $command --help
    expect_lost $command -h
    expect_lost help $command
  done
fi

run "$PROGRAM" --help
expect_exit 0
expect_printed usage
