#!/bin/sh
# Compares the built program's peak memory with what `minimum` takes for a whole train as long.
set -eu
. "$(dirname "$0")/helpers.sh"

if ! /usr/bin/time -f %M true 2> /dev/null; then
  echo "this needs GNU time" > "$SKIP_FILE"
  exit 0
fi

# Runs the program, and leaves its exit code and its resident memory, in KB, in the file `usage`.
measured() { /usr/bin/time -o usage -f '%x %M' "$PROGRAM" "$@"; }

peak() { tail -n 1 usage | cut -d ' ' -f 2; }

# A drawing is too large to keep, so this prints its checksum and size in its place.
summed() {
  measured "$@" | cksum
  return "$(tail -n 1 usage | cut -d ' ' -f 1)"
}

size=4000000
"$PROGRAM" deal -n $size --seed 1 | tr ' ' '\n' > train
run measured minimum < train
expect_exit 0
allowed=$(($(peak) * 3 / 2))

expect_small() {
  [ "$(peak)" -le "$allowed" ] || fail "$1 took $(peak) KB, where $allowed are allowed"
}

# Gives the file `damaged` to every command that reads a train.
expect_small_refusals() {
  for command in show minimum check hint solve; do
    run measured $command < damaged
    expect_refused "$1"
    expect_small "$command, to say '$1',"
  done
}

# These are cut short, and have a repeat or a stray number at either end.
head -n -10 train > damaged
expect_small_refusals "carriage $(tail -n 10 train | tr -d - | sort -n | head -n 1) is missing"

first=$(head -n 1 train | tr -d -)
last=$(tail -n 1 train | tr -d -)
sed "2s/.*/$first/" train > damaged
expect_small_refusals "carriage $first is repeated"
sed "\$s/.*/$first/" train > damaged
expect_small_refusals "carriage $first is repeated"
sed "1s/.*/2147483647/" train > damaged
expect_small_refusals "carriage $first is missing"
sed "\$s/.*/-$((size + 1))/" train > damaged
expect_small_refusals "carriage $last is missing"

# The sums pin the drawings, to the byte.
run summed show < train
expect_exit 0
expect_small show
expect_equal "$(cat out)" "2624215315 192666664"

# A game also keeps its start and the text for `quit`, but no drawing. This one spins and undoes.
allowed=$((3 * allowed))
printf '1\nundo\nquit\n' > lines
run summed play -n $size --seed 1 < lines
expect_exit 1
expect_small play
expect_equal "$(cat out)" "4137466924 610890821"
