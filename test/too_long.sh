#!/bin/sh
# Gives the built program a carriage more than a train may have. That takes 4 GB and the optimized
# build, so run it by `stet test --thorough --scripts`.
# It runs under `nice`, since full_size.sh is being timed beside it.
set -eu

expect_refused() {
  [ "$code" = 2 ] && [ "$(cat err)" = "turntable: $1" ] && [ ! -s out ] && return
  echo "$command: expected '$1', but got exit code $code and '$(cat err)'"
  exit 1
}

# Gives a command this many carriages, and keeps its input open until it has ended.
run_with_open_input() {
  timeout 120 nice "$PROGRAM" $command < pipe > out 2> err &
  program=$!
  exec 3> pipe
  yes 1 | head -c $((2 * $1)) >&3 || true
  code=0
  wait $program || code=$?
  exec 3>&-
}

mkfifo pipe
for command in show minimum check hint solve; do
  run_with_open_input 1000000001
  expect_refused "a train can have at most 1,000,000,000 carriages"
done

# One fewer isn't too many, so it's judged by its carriages.
command=minimum
code=0
yes 1 | head -c 2000000000 | nice "$PROGRAM" $command > out 2> err || code=$?
expect_refused "carriage 1 is repeated"
