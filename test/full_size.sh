#!/bin/sh
# Runs the built program on long trains, and gives each command 5 seconds. That takes the optimized
# build, so run it by `stet test --thorough --scripts`.
#
# It covers the sizes in SPEC.md, dealing a million carriages to order, answers for up to ten
# million, and a long train's refusals and byte-order marks. Those are all in one script because
# scripts run side by side, and would slow each other down.
set -eu
. "$(dirname "$0")/helpers.sh"

# Some callers capture both outputs, so a timeout is reported on a copy of standard error.
exec 3>&2
turntable() {
  code=0
  timeout 5 "$PROGRAM" "$@" || code=$?
  if [ $code = 124 ]; then echo "'$*' took over 5 s. Without --thorough, that's expected." >&3; fi
  return $code
}

# Prints this many towers side by side. An odd number k of them is a fortress that takes 5k + 1 spins.
towers() {
  awk -v count="$1" 'BEGIN {
    for (k = 0; k < 6 * count; k += 6) {
      if (k > 0) print k
      print k + 2, k + 4, k + 3, k + 5, k + 1
    }
  }'
}

# Prints this many stuck components, each inside the last. That makes 2 hurdles, and 2k + 2 spins.
nest() {
  awk -v count="$1" 'BEGIN {
    for (k = 0; k < count; k++) print 2 * k + 2
    for (k = count - 1; k > 0; k--) print 2 * k + 1, 3 * count - k
    print 1
  }'
}

solve_and_check() {
  minimum=$(turntable minimum < "$1")
  turntable solve < "$1" > solution
  expect_equal "$(sed -n 1p solution)" "Fewest spins: $minimum"
  sed -n 2p solution > spins
  turntable check --spins-file spins < "$1" > verdict
  expect_equal "$(cat verdict)" "Solved in $minimum spins, the fewest possible!"
}

# --- The sizes in SPEC.md: a minimum for 100,000 carriages, and a solution for a few hundred

towers 16667 > fortress
expect_equal "$(turntable minimum < fortress)" 83336
turntable hint < fortress | grep -q 'Then it takes 83335 more'

nest 33334 > nested
expect_equal "$(turntable minimum < nested)" 66670

for level in easy medium hard; do
  turntable deal -n 100000 --level $level --seed 1 > train
  turntable minimum < train > /dev/null
  turntable hint < train > /dev/null
  turntable show < train > /dev/null

  turntable deal -n 900 --level $level --seed 1 > train
  solve_and_check train
done

towers 151 > fortress
solve_and_check fortress
nest 300 > nested
solve_and_check nested

# --- Dealing a million carriages to order

# Deals a puzzle of this size, minimum and obstacle, and reads those back from its explanation.
deal_and_measure() {
  turntable deal -n "$1" --fewest "$2" --obstacle "$3" --seed 1 > train
  measured=$(turntable minimum --explain < train | awk '{ term[NR] = substr($0, 2) + 0 } END {
    print term[1] - 1, term[5], term[4] ? "fortress" : term[3] ? "hurdle" : "none"
  }')
  expect_equal "$measured" "$*"
}

for size in 999999 1000000; do
  for fewest in 1 500000 $size; do deal_and_measure $size $fewest none; done
  for fewest in 3 4 500000 $size $((size + 1)); do deal_and_measure $size $fewest hurdle; done
  for fewest in 16 17 500000 999997 999998; do deal_and_measure $size $fewest fortress; done
done

# --- Answers far beyond the sizes in SPEC.md

# This attempt moves a billion carriages.
seq 100000 > train
yes 1-100000 | head -n 10000 > spins
expect_equal "$(turntable check --spins-file spins < train)" \
  "Solved in 10,000 spins. It can be done in 0."

# These answers are from before the program was tuned. The trains are long enough to use all cores.
hint_for_ten_million() { turntable deal -n 10000000 --level "$1" --seed 1 | turntable hint; }
expect_equal "$(hint_for_ten_million easy)" "Spin 2666448-4494219. Then it takes 2 more."
expect_equal "$(hint_for_ten_million medium)" "Spin 2934098-7709934. Then it takes 9999988 more."
expect_equal "$(hint_for_ten_million hard)" "Spin 1-3017925. Then it takes 9999982 more."

# These are the longest train that arc_scores.stet takes, and the shortest that it doesn't.
solution_sum() { turntable deal -n "$1" --level "$2" --seed 1 | turntable solve | cksum; }
expect_equal "$(solution_sum 32766 medium)" "107268730 368792"
expect_equal "$(solution_sum 32767 easy)" "3570151765 50"

towers 166667 | turntable hint | grep -q 'Then it takes 833335 more'
nest 333334 | turntable hint | grep -q 'Then it takes 666669 more'

# --- A long train's refusals and byte-order marks

# However the cores share out a long train, its first fault is the one that's named.
run_with_words() {
  { seq 500000; echo "$1"; seq 500002 999999; echo "$2"; } > train
  run turntable minimum < train
}

expect_not_a_carriage() {
  expect_refused "'$1' isn't a carriage: write 3, or -3 if it faces backward"
}

run_with_words -7 9
expect_refused "carriage 7 is repeated"
run_with_words 500001 1000001
expect_refused "carriage 1000000 is missing"
run_with_words x y
expect_not_a_carriage x
run_with_words "$(seq -s ';' 100000)" y
expect_not_a_carriage '1;2;3;4;5;6;7;8;9;10;11;12;13;14;15;16;1...'

# Only the very start of a long train may have a byte-order mark.
mark=$(printf '\357\273\277')
expect_equal "$({ printf %s "$mark"; towers 166667; } | turntable minimum)" 833336
run_with_words "${mark}500001" 1000000
expect_not_a_carriage "${mark}500001"
