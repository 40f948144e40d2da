#!/bin/sh
# Compares the built program's peak memory with what `minimum` takes for a whole train as long.
set -eu

if ! /usr/bin/time -f %M true 2> /dev/null; then
  echo "this needs GNU time" > "$SKIP_FILE"
  exit 0
fi

# Runs a command, checks its exit code, and sets `peak` to its resident memory in KB. A drawing is
# too large to keep, so `sum` is the checksum and size of what it printed.
measure() {
  expected_code=$1
  shift
  sum=$(/usr/bin/time -o usage -f '%x %M' "$PROGRAM" "$@" 2> err | cksum)
  usage=$(tail -n 1 usage)
  code=${usage% *}
  peak=${usage#* }
  [ "$code" = "$expected_code" ] || { echo "$*: exit code $code: $(cat err)"; exit 1; }
}

size=4000000
"$PROGRAM" deal -n $size --seed 1 | tr ' ' '\n' > train
measure 0 minimum < train
allowed=$((peak * 3 / 2))

expect_small() {
  [ "$peak" -le "$allowed" ] || { echo "$1 took $peak KB, where $allowed are allowed"; exit 1; }
}

# Gives the file `damaged` to every command that reads a train.
expect_refused() {
  for command in show minimum check hint solve; do
    measure 2 $command < damaged
    [ "$(cat err)" = "turntable: $1" ] || { echo "expected '$1', but got '$(cat err)'"; exit 1; }
    [ "${sum#* }" = 0 ] || { echo "$command printed something before it said '$1'"; exit 1; }
    expect_small "$command, to say '$1',"
  done
}

# These are cut short, and have a repeat or a stray number at either end.
head -n -10 train > damaged
expect_refused "carriage $(tail -n 10 train | tr -d - | sort -n | head -n 1) is missing"

first=$(head -n 1 train | tr -d -)
last=$(tail -n 1 train | tr -d -)
sed "2s/.*/$first/" train > damaged
expect_refused "carriage $first is repeated"
sed "\$s/.*/$first/" train > damaged
expect_refused "carriage $first is repeated"
sed "1s/.*/2147483647/" train > damaged
expect_refused "carriage $first is missing"
sed "\$s/.*/-$((size + 1))/" train > damaged
expect_refused "carriage $last is missing"

# The sums pin the drawings, to the byte.
measure 0 show < train
expect_small show
[ "$sum" = "2624215315 192666664" ] || { echo "show drew something else"; exit 1; }

# A game also keeps its start and the text for `quit`, but no drawing. This one spins and undoes.
allowed=$((3 * allowed))
printf '1\nundo\nquit\n' > lines
measure 1 play -n $size --seed 1 < lines
expect_small play
[ "$sum" = "4137466924 610890821" ] || { echo "play printed something else"; exit 1; }
