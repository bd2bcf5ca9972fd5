#!/bin/sh
# Tests that more --memory doesn't hold up a knot that's quick to count. It limits the time of one
# core, so 20 s here is about 5 s on four.
. "$(dirname "$0")/helpers.sh"
export STET_CORES=1

# Takes --memory.
hint_in_time() { run within 20 "$PROGRAM" hint --memory "$1" puzzle; }

draw_named quick_other_way_knot
for memory in 128M 16G; do
  hint_in_time $memory
  expect_knotted 23 2,268,984,672
done

# If the puzzle's dead end has a million diagrams that little memory counts quickly, it's tried with
# room to pack half of them, which makes the longest search that can't finish, and with far more.
compare_memories() {
  draw_dead_end
  hint_in_time 128M
  has_line "$knot_of_millions" || return 0
  cp out with_little

  diagrams=$(sed 's/.* lead to //; s/ .*//; s/,//g' out)
  for memory in $((23 * diagrams + 134217728)) 8000T; do
    hint_in_time $memory
    expect_same_as with_little
  done

  compared=$((compared + 1))
}

compared=0
draw_named no_ruling_knot
compare_memories

for seed in $(seq 1 25); do
  for kind in '25 1' '20 2'; do
    draw_random $kind "$seed"
    compare_memories
  done
done

[ $compared -ge 5 ] || fail "5 knots that are counted quickly, and not $compared"
