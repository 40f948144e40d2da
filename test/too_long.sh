#!/bin/sh
# Gives the built program a carriage more than a train may have. That takes 4 GB and the optimized
# build, so run it by `stet test --thorough --scripts`.
# It runs under `nice`, since full_size.sh is being timed beside it.
set -eu
. "$(dirname "$0")/helpers.sh"

ones() { yes 1 | head -c $((2 * $1)); }

# Gives a command this many carriages, and keeps its input open until it has ended.
run_with_open_input() {
  run timeout 120 nice "$PROGRAM" "$1" < pipe &
  exec 3> pipe
  ones "$2" >&3 || true
  wait
  exec 3>&-
}

mkfifo pipe
for command in show minimum check hint solve; do
  run_with_open_input $command 1000000001
  expect_refused "a train can have at most 1,000,000,000 carriages"
done

# One fewer isn't too many, so it's judged by its carriages.
ones 1000000000 | run nice "$PROGRAM" minimum
expect_refused "carriage 1 is repeated"
