#!/bin/sh
# Tests that the answer is the same on any number of cores. A small --memory matters too, since it
# decides which ways of searching give up.
. "$(dirname "$0")/helpers.sh"

[ "$(getconf _NPROCESSORS_ONLN)" -ge 2 ] || skip 'this machine has only one core'

# Takes --memory, and what `expect_end` does.
expect_on_any_cores() {
  for cores in 1 3 64; do
    run env STET_CORES=$cores "$PROGRAM" solve --brief --memory "$1" puzzle
    expect_end "$2" "$3"
    if [ $cores = 1 ]; then cp out on_one_core; else expect_same_as on_one_core; fi
  done
}

draw_named four_slack_trefoils
expect_on_any_cores 1G 3 'Knotted.* 8,538,622 diagrams'
expect_on_any_cores 64M 3 'Knotted.* 8,538,622 diagrams'
expect_on_any_cores 16M 4 Undecided

draw_named barely_counted_knot
expect_on_any_cores 8M 4 Undecided
expect_on_any_cores 32M 3 Knotted

draw_named large_family_knot
expect_on_any_cores 16M 3 'Knotted.* 9,587,324 diagrams'

draw_named spilling_loop
expect_on_any_cores 1G 4 Undecided
expect_on_any_cores 16M 4 Undecided

draw_named far_kink_loop
expect_on_any_cores 256M 4 Undecided

draw_named quick_other_way_knot
expect_on_any_cores 1G 3 'Knotted.* 2,268,984,672 diagrams'

draw_scrambled 200 130
expect_on_any_cores 1G 0 Untangled
