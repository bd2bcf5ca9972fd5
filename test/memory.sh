#!/bin/sh
# Measures peak memory against --memory. The loops are those that came nearest to the limit, or
# furthest past it, among many thousands.
. "$(dirname "$0")/helpers.sh"
needs_gnu_time
export STET_CORES=4

# Takes what `expect_solved_within` does. The runtime is given the limit too, and enforces it.
expect_solved_under_limit() (
  export STET_MEMORY=$(($1 + overhead))M
  expect_solved_within "$@"
)

# The survey gives up, then the quick search does, and the packed search fills all that it may.
draw_named barely_counted_knot
for megabytes in 1 4 16 24; do expect_solved_within $megabytes Undecided; done
expect_solved_within 32 Knotted

draw_named dead_end_at_13
for megabytes in 4 16 24; do expect_solved_within $megabytes Undecided; done

draw_named survey_of_20_mb
expect_solved_within 1 Undecided 10

# The survey gives up both ways round.
draw_named survey_of_770_mb
for megabytes in 16 128; do expect_solved_within $megabytes Undecided; done

draw_named four_trefoils
for megabytes in 1024 8192; do
  expect_solved_within $megabytes 'Knotted.* 119,357,062 diagrams' 224
done

draw_named listing_heavy_knot
expect_solved_within 16 'Knotted.* 4,709,986 diagrams'
expect_solved_under_limit 16 'Knotted.* 4,709,986 diagrams'

draw_named long_simplified_52
for megabytes in 4 8 16; do expect_solved_within $megabytes Undecided; done

draw_named long_simplified_44
for megabytes in 16 48; do expect_solved_within $megabytes Undecided; done

# This knot is too large for the survey and the flood, so every diagram is stored.
draw_cubes 101
for megabytes in 16 256; do expect_solved_within $megabytes Undecided; done

# In so little memory, a far larger one is left to the packed search. One diagram has thousands of
# neighbors, and each is 13 KB.
draw_cubes 4001
expect_solved_within 0.1 Undecided $overhead

# Whatever one search has freed mustn't be kept on top of the next, since there's more of that the
# more --memory there is.
draw_named twice_filling_knot
expect_solved_within 160 Undecided
expect_solved_under_limit 160 Undecided

# That goes for every command that searches, and for any amount.
echo hint > commands
for command in solve hint play; do
  next_seed
  megabytes=$((40 + seed % 120))
  measure "$PROGRAM" $command --memory "${megabytes}M" puzzle < commands
  expect_line Undecided
  expect_peak $(((megabytes + overhead) * 1024))
done

# This puzzle's answer has a hundred thousand moves, and its picture alone is 9 MB.
draw_scrambled 1000 10
for megabytes in 1 16; do expect_solved_within $megabytes Untangled; done
measure "$PROGRAM" hint --memory 1M puzzle
expect_code 0
expect_peak $(((1 + overhead) * 1024))

# A long game outgrows the limit that the allocator is given, and can still search. Only the end of
# its output is kept.
draw_named four_trefoils
{ yes 'shift rows' | head -n 3000000; echo hint; } > commands
run sh -c '"$PROGRAM" play --brief --memory 4M puzzle < commands | tail -n 2'
expect_line Undecided
expect_line Stopped
