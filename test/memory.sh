#!/bin/sh
# Compares the built program's peak memory with what `minimum` takes for a whole train as long.
set -eu

if ! /usr/bin/time -f %M true 2> /dev/null; then
  echo "this needs GNU time" > "$SKIP_FILE"
  exit 0
fi

# Runs a command, checks its exit code, and sets `peak` to its resident memory in KB.
measure() {
  expected_code=$1
  shift
  code=0
  /usr/bin/time -o usage -f %M "$PROGRAM" "$@" > out 2> err || code=$?
  [ "$code" = "$expected_code" ] || { echo "$*: exit code $code: $(cat err)"; exit 1; }
  peak=$(tail -n 1 usage)
}

size=4000000
"$PROGRAM" deal -n $size --seed 1 | tr ' ' '\n' > train
measure 0 minimum < train
allowed=$((peak * 3 / 2))

expect_small() {
  [ "$peak" -le "$allowed" ] || { echo "$1 took $peak KB, where $allowed are allowed"; exit 1; }
}

# Gives the file `damaged` to a command.
expect_refused() {
  measure 2 "$1" < damaged
  [ "$(cat err)" = "turntable: $2" ] || { echo "$1: expected '$2', but got '$(cat err)'"; exit 1; }
  [ ! -s out ] || { echo "$1 printed something before it said '$2'"; exit 1; }
  expect_small "$1, to say '$2',"
}

head -n -10 train > damaged
lowest_lost=$(tail -n 10 train | tr -d - | sort -n | head -n 1)
expect_refused minimum "carriage $lowest_lost is missing"
